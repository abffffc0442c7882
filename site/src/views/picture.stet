// A canvas that shows some of a photograph's pixels.
import browser
import ../gel/tint { Tint }

// `pixels` has the brightness of each, a row at a time.
pub view Picture(pixels: List<u8>, width: Int, tint: Tint, ...canvas) {
  var surface: HTMLCanvasElement? = none
  live height = pixels.size / width

  task paint {
    run while @surface is not none
    restart on pixels, tint

    pen = @surface?.get_context("2d") else return
    pen.put_image_data(ImageData(Uint8ClampedArray(tint.apply(pixels)), width, sh: @height), 0, 0)
  }

  <canvas width={width} height={@height} on.mount={@surface = element} ...></canvas>
}

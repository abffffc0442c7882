// Turns a photograph's brightness into the colors on the screen. This changes no measurement.

// `exposure` is in stops, so each one doubles the brightness.
pub data Tint { exposure: F64 = 0.0, is_negative: Bool = false }

type Color = [F64; 3]

// Evenly spaced colors from dark to bright: a green stain under a blue lamp, and a print of it.
const glowing: List<Color> = [
  [3.0, 8.0, 14.0],
  [14.0, 78.0, 72.0],
  [52.0, 168.0, 112.0],
  [150.0, 236.0, 160.0],
  [244.0, 255.0, 232.0],
]

const printed: List<Color> = [[252.0, 250.0, 244.0], [112.0, 112.0, 116.0], [12.0, 12.0, 20.0]]

fn Tint.color_of(self, brightness: Int) -> [u8; 3] {
  stops = if @is_negative { printed } else { glowing }
  position = min(F64(brightness) / 255.0 * @exposure.exp2(), 1.0) * F64(stops.size - 1)
  before = position.to_int_clamped(0, stops.size - 2)
  var color = [u8(0); 3]
  for i in 0..3 {
    (from, to) = (stops[before][i], stops[before + 1][i])
    color[i] = u8((from + (to - from) * (position - F64(before))).to_int_clamped(0, 255))
  }

  color
}

// The red, green, blue and opacity of each pixel, as a canvas takes them.
pub fn Tint.apply(self, pixels: [u8]) -> List<u8> {
  colors = List.filled_by(256, brightness => @color_of(brightness))
  var bytes = List.filled(4 * pixels.size, u8(255))
  for i, brightness in pixels {
    color = colors[brightness]
    bytes[4 * i] = color[0]
    bytes[4 * i + 1] = color[1]
    bytes[4 * i + 2] = color[2]
  }

  bytes
}

test "a stop of exposure shows a pixel as one that's twice as bright" {
  expect Tint { exposure: 1.0 }.apply([40, 200]) == Tint {}.apply([80, 255])
}

test "a negative is dark on light" {
  expect Tint { is_negative: true }.apply([0, 255]) == [252, 250, 244, 255, 12, 12, 20, 255]
}

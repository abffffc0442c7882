// The photograph of a gel. It's all that the band finder sees, as it's all that a person sees.
import random { Rng }
import ../rules/frame { height, width }
import ./gel { Gel, Well, well_depth, well_width }
import ./plants { Fragment }

// The brightness of each pixel, a row at a time from the top.
pub type Photo { pub readonly pixels: List<u8> }

pub fn Photo.at(self, x: Int, y: Int) -> u8 { @pixels[y * width + x] }

// The pixels of a rectangle, a row at a time. Any that are off the gel are black.
pub fn Photo.crop(self, left: Int, top: Int, across: Size, down: Size) -> List<u8> {
  List.filled_by(across * down, i => {
    (x, y) = (left + i % across, top + i / across)
    if 0 <= x < width and 0 <= y < height { @at(x, y) } else { 0 }
  })
}

pub fn Photo.of(gel: Gel) -> Photo {
  var rng = random.stream(gel.id.number, 100 + 200 * Int(gel.run) + Int(gel.id.quality))
  var light = background()
  for well in gel.wells {
    add_well(edit light, well.x)
    if well.load is not :empty { add_smear(edit light, well) }

    // No well is poured quite level with the others.
    offset = (rng.float() - 0.5) * 0.8
    for fragment in gel.fragments_in(well) { add_band(edit light, gel, well.x, fragment, offset) }
  }

  for _ in 0..gel.id.quality.specks { add_speck(edit light, edit rng) }
  develop(light, edit rng)
}

// Light adds up from 0, and a pixel is nearly white by 2.
type Light = List<F64>

fn bell(distance: F64, spread: F64) -> F64 {
  (-0.5 * distance * distance / (spread * spread)).exp()
}

// How much of a lane's light reaches this far from its middle.
fn across_lane(offset: Int) -> F64 {
  1.0 / (1.0 + (F64(offset.abs() - well_width / 2 + 1) / 1.2).exp())
}

const lane_reach = well_width / 2 + 7

// The lamp is brightest in the middle, and the stain drains from the bottom of the gel.
fn background() -> Light {
  columns = List.filled_by(width, x => bell(F64(x - width / 2), 620.0))
  var light = Light()
  for y in 0..height {
    row = 0.075 * bell(F64(y - 250), 420.0)
    for column in columns { light.push(0.012 + row * column) }
  }

  light
}

// A well is a dark slot, whose lower wall glows with the DNA that never left it.
fn add_well(edit light: Light, middle: Int) {
  for x in middle - lane_reach..=middle + lane_reach {
    cover = across_lane(x - middle)
    for y in well_depth - 16..=well_depth + 6 {
      slot = if well_depth - 11 <= y < well_depth - 1 { 0.8 * cover } else { 0.0 }
      walls = 0.2 * bell(F64(y - well_depth), 1.3) + 0.06 * bell(F64(y - well_depth + 12), 1.0)
      light[y * width + x] = light[y * width + x] * (1.0 - slot) + cover * walls
    }
  }
}

fn add_smear(edit light: Light, well: Well) {
  is_degraded = well.load is :plant(plant) and plant.condition == :degraded
  covers = List.filled_by(2 * lane_reach + 1, i => across_lane(i - lane_reach))
  for y in well_depth..height {
    haze = 0.03 * bell(F64(y - 300), 190.0)
    glow = if is_degraded { haze + 0.4 * bell(F64(y - 500), 95.0) } else { haze }
    for i, cover in covers { light[y * width + well.x - lane_reach + i] += glow * cover }
  }
}

// Small fragments spread more. A band's ends drag behind, and are a little brighter.
fn add_band(edit light: Light, gel: Gel, middle: Int, fragment: Fragment, offset: F64) {
  for x in middle - lane_reach..=middle + lane_reach {
    side = F64(x - middle) / F64(well_width / 2)
    depth = gel.depth_of(fragment.size, F64(x)) + offset - 1.6 * side.powi(4).clamp(0.0, 1.5)
    spread = (1.7 + depth / 380.0) * fragment.blur
    strength = 1.5 * fragment.brightness * across_lane(x - middle) * (0.9 + 0.2 * side * side)
    row = depth.round().to_int_clamped(0, height)
    for y in max(row - 26, 0)..min(row + 27, height) {
      distance = F64(y) + 0.5 - depth
      light[y * width + x] += strength * (bell(distance, spread) + 0.07 * bell(distance, 8.0))
    }
  }
}

fn add_speck(edit light: Light, edit rng: Rng) {
  (middle_x, middle_y) = (rng.between(6, width - 7), rng.between(6, height - 7))
  spread = 0.6 + rng.float()
  strength = 0.4 + 1.2 * rng.float()
  for y in middle_y - 5..=middle_y + 5 {
    for x in middle_x - 5..=middle_x + 5 {
      light[y * width + x] += strength * bell(F64(x - middle_x).hypot(F64(y - middle_y)), spread)
    }
  }
}

// Adds the camera's grain. Each row takes a stretch of one long strip of it, which is much quicker
// than drawing a random number for every pixel.
fn develop(light: Light, edit rng: Rng) -> Photo {
  grain = List.filled_by(4 * width, _ => 0.022 * (rng.float() + rng.float() - 1.0))
  var pixels = List.filled(width * height, u8(0))
  for y in 0..height {
    start = rng.below(3 * width)
    for x in 0..width {
      amount = light[y * width + x] + grain[start + x]
      pixels[y * width + x] = u8((440.0 * amount / (1.4 + amount)).to_int_clamped(0, 255))
    }
  }

  Photo { pixels }
}

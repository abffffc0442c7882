// A lane's trace is its brightness at each depth, where the bands stand out as peaks.
import ../rules/frame { Depth, height, width }
import ../rules/lane { Mark, Outline }
import ./gel { well_depth }
import ./photo { Photo }

// How far a peak has to rise above its surroundings to be noticed, and to be beyond doubt.
const least_rise = 6.0
const clear_rise = 42.0

// A smear stays this bright for this far. A band does for under 20 pixels, and a smear for
// over 250.
const smear_brightness = 60.0
const smear_length = 100

// A mark that's this close to the middle of a band is on that band.
pub const band_reach = 6

// A click that's this close to a mark or a band is meant for it.
pub const click_reach = 6

// A peak is the brightest row for this far on each side, and its dips are within twice as far.
const peak_reach = 6

pub type Trace { pub readonly brightness: List<F64> }

// Only the middle of the lane is read, since a band's ends drag behind.
pub fn Trace.of(photo: Photo, outline: Outline) -> Trace {
  margin = (outline.right - outline.left) / 5
  rows = List.filled_by(height, y => {
    trimmed_mean(
      photo.pixels[y * width + outline.left + margin..y * width + outline.right - margin]
    )
  })

  Trace {
    brightness: List.filled_by(height, y => {
      (rows[max(y - 1, 0)] + 2.0 * rows[y] + rows[min(y + 1, height - 1)]) / 4.0
    }),
  }
}

// Leaves out the brighter half, so that a speck of dust doesn't make a peak, and the darkest
// quarter, which may be beside the band.
fn trimmed_mean(pixels: [u8]) -> F64 {
  middle = pixels.sorted()[pixels.size / 4..=pixels.size / 2]
  F64(middle.sum(pixel => Int(pixel))) / F64(middle.size)
}

// How far a depth rises above the dips on both sides, or 0 if it isn't the top of a peak.
fn Trace.rise_at(self, depth: Int) -> F64 {
  level = @brightness[depth]
  if @brightness[depth - peak_reach..depth].any(other => other >= level) { return 0.0 }
  if @brightness[depth..=depth + peak_reach].any(other => other > level) { return 0.0 }
  dip_above = @brightness[depth - 2 * peak_reach..depth].min() else level
  dip_below = @brightness[depth..=depth + 2 * peak_reach].min() else level
  level - max(dip_above, dip_below)
}

// A mark for each peak below the wells. The faint ones are uncertain.
pub fn Trace.bands(self) -> List<Mark> {
  var found = List<Mark>()
  for depth in well_depth + 2 * peak_reach..height - 2 * peak_reach {
    rise = @rise_at(depth)
    if rise >= least_rise { found.push(Mark { depth, is_uncertain: rise < clear_rise }) }
  }

  found
}

// The mark to make for a click. It goes on the band that was meant, if there's one close by.
pub fn Trace.mark_at(self, depth: Depth) -> Mark {
  // Only the photograph can make a new mark certain.
  claim result.is_uncertain or @rise_at(result.depth) >= clear_rise

  close = @bands().filter(band => (band.depth - depth).abs() <= click_reach)
  close.min_by(band => (band.depth - depth).abs()) else Mark { depth, is_uncertain: true }
}

pub fn Trace.is_smeared(self) -> Bool {
  var length = 0
  for level in @brightness {
    length = if level > smear_brightness { length + 1 } else { 0 }
    if length >= smear_length { return true }
  }

  false
}

// Redraws a gel as if it had run evenly, so that bands of one size lie level. This is only for
// looking at, and sizes are always measured in the photograph itself.
import ../rules/calibration { Calibration }
import ../rules/frame { height, width }
import ./gel { well_depth }
import ./photo { Photo }
import ./trace { band_reach }

// `amount` goes from 0, which changes nothing, to 1, where every lane runs as the middle one did.
// Two runs have different middles, so to be compared, both are drawn `by_size` instead.
pub data Warp { calibration: Calibration, amount: F64 = 1.0, by_size: Bool = false }

// This has room for every ladder's sizes, at about the depths that they have on a first run.
fn depth_by_size(size: Int) -> F64 { 150.0 + 162.0 * (2000.0 / F64(size)).ln() }

// How one column is stretched. The depths `in_photo` are drawn at the depths `on_screen`, and
// those between them move in proportion.
pub type Stretch { in_photo: List<F64>, on_screen: List<F64> }

pub fn Stretch.none() -> Stretch {
  Stretch { in_photo: [0.0, F64(height)], on_screen: [0.0, F64(height)] }
}

pub fn Stretch.to_screen(self, depth: F64) -> F64 { carry(depth, @in_photo, @on_screen) }

pub fn Stretch.to_photo(self, depth: F64) -> F64 { carry(depth, @on_screen, @in_photo) }

fn carry(depth: F64, from: [F64], to: [F64]) -> F64 {
  next = from.find_where(stop => stop > depth) else return depth
  if next == 0 { return depth }
  share = (depth - from[next - 1]) / (from[next] - from[next - 1])
  to[next - 1] + share * (to[next] - to[next - 1])
}

pub fn Warp.stretch_at(self, x: Int) -> Stretch {
  rungs = @calibration.scale_at(x).rungs
  own = rungs.map(rung => F64(rung.depth))
  even = if @by_size {
    rungs.map(rung => depth_by_size(rung.size))
  } else {
    @calibration.scale_at(width / 2).rungs.map(rung => F64(rung.depth))
  }

  moved = List.filled_by(own.size, i => own[i] + @amount * (even[i] - own[i]))

  // The wells stay where they are, and so does the bottom edge, unless that would pull what's below
  // the range out of line with another run.
  top = min(F64(well_depth), min(own[0], moved[0]))
  last = own.size - 1
  bottom = if @by_size {
    moved[last] + (F64(height) - own[last]) * (moved[last] - moved[0]) / (own[last] - own[0])
  } else {
    F64(height)
  }

  Stretch { in_photo: [top] + own + [F64(height)], on_screen: [top] + moved + [bottom] }
}

// For each depth on the screen, the depth in the photograph that's drawn there.
fn Warp.sources_at(self, x: Int) -> List<F64> {
  stretch = @stretch_at(x)
  List.filled_by(height, y => stretch.to_photo(F64(y)))
}

// Scales have whole pixels, so taking one for every column would put steps in the bands.
const columns_per_scale = 40

pub fn Warp.redraw(self, photo: Photo) -> List<u8> {
  var pixels = List.filled(width * height, u8(0))
  for left in 0..width by columns_per_scale {
    (before, after) = (@sources_at(left), @sources_at(left + columns_per_scale))
    for y in 0..height {
      slope = (after[y] - before[y]) / F64(columns_per_scale)
      for i in 0..columns_per_scale {
        pixels[y * width + left + i] = between_rows(photo, left + i, before[y] + slope * F64(i))
      }
    }
  }

  pixels
}

fn between_rows(photo: Photo, x: Int, depth: F64) -> u8 {
  row = depth.to_int_clamped(0, height - 2)
  (upper, lower) = (F64(photo.at(x, row)), F64(photo.at(x, row + 1)))
  u8((upper + (lower - upper) * (depth - F64(row))).to_int_clamped(0, 255))
}

// The depth on the screen of a size in the reference range, once the gel is fully straightened.
pub fn Warp.depth_of(self, size: Int) -> Int {
  if @by_size { return depth_by_size(size).round().to_int_clamped(0, height) }
  scale = @calibration.scale_at(width / 2)
  var depth = scale.top().depth
  while scale.size_at(depth) is some(here) and here > size and depth < scale.bottom().depth {
    depth += 1
  }

  depth
}

// A range of depths on the screen.
pub data Span { start: Int, length: Int }

// A span that has room for these sizes. It's never so short that the bands would be blown up.
pub fn Warp.span_for(self, largest: Int, smallest: Int) -> Span {
  (top, bottom) = (@depth_of(largest), @depth_of(smallest))
  length = (bottom - top + 40).clamp(400, height)
  Span { start: ((top + bottom - length) / 2).clamp(0, height - length), length }
}

const strip_breadth = 46

// The pixels of one lane turned on its side, so that each row is `span.length` long. The other run
// may have groups beyond this one's range, where its bands have no size to line up by. So those
// parts are dimmed.
pub fn Warp.strip(self, photo: Photo, middle: Int, span: Span) -> List<u8> {
  sources = @sources_at(middle)
  scale = @calibration.scale_at(middle)

  // A band that's at an end of the range is left bright all through.
  (top, bottom) = (F64(scale.top().depth - band_reach), F64(scale.bottom().depth + band_reach))
  List.filled_by(span.length * strip_breadth, i => {
    x = (middle - strip_breadth / 2 + i / span.length).clamp(0, width - 1)
    depth = sources[span.start + i % span.length]
    pixel = between_rows(photo, x, depth)
    if @by_size and not top <= depth <= bottom { pixel / 3 } else { pixel }
  })
}

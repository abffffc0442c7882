// Turns a depth in one lane into a fragment's size.
import ./frame { Depth }

pub type BasePairs = Int where 1 <= it <= 100_000

// A known size, and how far fragments of that size ran.
pub data Rung { size: BasePairs, depth: Depth }

// The rungs go from the top of the gel down, and each is smaller than the one above it.
pub type Scale { pub readonly rungs: List<Rung> }
  claim is_scale(@rungs)

fn is_scale(rungs: [Rung]) -> Bool {
  if rungs.size < 2 { return false }
  for lower in 0..rungs.size {
    for upper in 0..lower {
      if rungs[upper].depth >= rungs[lower].depth { return false }
      if rungs[upper].size <= rungs[lower].size { return false }
    }
  }

  true
}

// Returns none if there are too few rungs to measure between, or if they're out of order.
pub fn Scale.of(take rungs: List<Rung>) -> Scale? {
  claim if result is some(scale) { scale.rungs == rungs }
  claim (result is not none)
    == (rungs.size >= 2 and every lower in 0..rungs.size {
      every upper in 0..lower {
        rungs[upper].depth < rungs[lower].depth and rungs[upper].size > rungs[lower].size
      }
    })

  if not is_scale(rungs) { return none }
  Scale { rungs }
}

pub fn Scale.top(self) -> Rung { @rungs[0] }

pub fn Scale.bottom(self) -> Rung { @rungs[@rungs.size - 1] }

pub fn Scale.size_at(self, depth: Depth) -> BasePairs? {
  // A band has a size just when there's a rung at or above it, and one at or below it.
  claim (result is not none)
    == (@rungs.any(rung => rung.depth <= depth) and @rungs.any(rung => rung.depth >= depth))

  // The size never contradicts a rung, so a band that's level with one gets its size exactly.
  claim if result is some(size) {
    every rung in @rungs {
      (depth > rung.depth or size >= rung.size) and (depth < rung.depth or size <= rung.size)
    }
  }

  if depth < @top().depth { return none }
  at = try @rungs.find_where(rung => rung.depth >= depth)
  if @rungs[at].depth == depth { return @rungs[at].size }
  size_between(@rungs[at - 1], @rungs[at], depth)
}

// Over a short stretch of gel, depth is nearly linear in the logarithm of size.
fn size_between(upper: Rung, lower: Rung, depth: Depth) -> BasePairs {
  require lower.size <= upper.size

  share = F64(depth - upper.depth) / F64(lower.depth - upper.depth)
  size = F64(upper.size) * (F64(lower.size) / F64(upper.size)).pow(share)
  size.round().to_int_clamped(lower.size, upper.size)
}

// Small scorings for the rules' tests to share.
import ./lane { Lane, Mark, Outline, Role }
import ./scoring { Scoring }

// A lane that's 20 pixels wide, with a clear band at each of `depths`.
pub fn lane_at(middle: Int, depths: [Int], role: Role = :plant, name: Str = "") -> Lane {
  outline = Outline.of(middle - 10, middle + 10) else panic("it's on the gel")
  var made = Lane(outline, name: name, role: role)
  for depth in depths { made.add_mark(Mark { depth }) }
  made
}

pub fn scoring_of(lanes: [Lane]) -> Scoring {
  var made = Scoring()
  for added in lanes { _ = made.add_lane(added) else panic("the lanes overlap") }
  made
}

// A mass ladder whose sizes 2000, 1200, 800, 400, 200 and 100 are at the depths 100, 200 … 600,
// plus `lead`.
pub fn ladder_at(middle: Int, lead: Int = 0) -> Lane {
  lane_at(
    middle,
    [100, 200, 300, 400, 500, 600].map(depth => depth + lead),
    role: :reference(:mass),
  )
}

// Small scorings for the rules' tests to share.
import ./analysis { Analysis }
import ./lane { Lane, Mark, Outline, Role }
import ./presence { Table }
import ./rerun { Choice, Run }
import ./run_scoring { RunScoring }
import ./scoring { Scoring }

// A lane that's 20 pixels wide, with a clear band at each of `depths`.
pub fn lane_at(middle: Int, depths: [Int], role: Role = :plant, name: Str = "") -> Lane {
  outline = Outline.of(middle - 10, middle + 10) else panic("it's on the gel")
  var made = Lane(outline, name: name, role: role)
  for depth in depths { made.add_mark(Mark { depth }) }
  made
}

// One run with these lanes, at the usual tolerance.
pub fn part_of(lanes: [Lane]) -> RunScoring {
  var made = Scoring().part(:first)
  for added in lanes { _ = made.add_lane(added) else panic("the lanes overlap") }
  made
}

// A scoring with these lanes on its first run, and no rerun.
pub fn scoring_of(lanes: [Lane]) -> Scoring { Scoring().with_part(:first, part_of(lanes)) }

pub fn change_run(edit scoring: Scoring, run: Run, change: fn(edit RunScoring)) {
  var part = scoring.part(run)
  change(edit part)
  scoring = scoring.with_part(run, part)
}

pub fn change_lane(edit scoring: Scoring, run: Run, at: Size, change: fn(edit Lane)) {
  change_run(edit scoring, run, part => part.change_lane(at, change))
}

pub fn choice_of(wells: [Int]) -> Choice { Choice.of(wells) else panic("it has no plant") }

// Adds a rerun of the plants in these wells, with these lanes.
pub fn with_rerun(take scoring: Scoring, wells: [Int], lanes: [Lane]) -> Scoring {
  scoring.add_rerun(choice_of(wells))
  var part = part_of(lanes)
  part.tolerance = scoring.tolerance
  scoring.with_part(:rerun, part)
}

// A mass ladder whose sizes 2000, 1200, 800, 400, 200 and 100 are at the depths 100, 200 … 600,
// plus `lead`.
pub fn ladder_at(middle: Int, lead: Int = 0) -> Lane {
  lane_at(
    middle,
    [100, 200, 300, 400, 500, 600].map(depth => depth + lead),
    role: :reference(:mass),
  )
}

// The plants are measured against one mass ladder, where a depth of 300 is 800 bp and 400 is 400.
pub fn table_of(plants: [Lane]) -> Table { Analysis.of(scoring_of([ladder_at(20)] + plants)).table }

// Ash and Birch match, at 800 or 789 bp and at 400, though Birch has a band beyond the range too.
// Cedar's 400 is uncertain, the plant with no name has 800 and 200, and Elm's lane failed.
pub fn small_scoring() -> Scoring {
  var cedar = lane_at(244, [300, 400], name: "Cedar"), elm = lane_at(356, [500], name: "Elm")
  cedar.set_uncertain(1, true)
  cedar.annotate(1, "faint, \"maybe\" dust")
  elm.is_failed = true
  scoring_of([
    ladder_at(76),
    lane_at(132, [300, 400], name: "Ash"),
    lane_at(188, [302, 400, 650], name: "Birch"),
    cedar,
    lane_at(300, [300, 500]),
    elm,
  ])
}

import ../rules/analysis { Analysis }
import ../rules/examples as small { change_lane, change_run }
import ../rules/scoring { Scoring }
import ./examples { assisted, flags_of, gel_one }

fn ticked(scoring: Scoring) -> List<Int> {
  worth_rerunning(Analysis.of(scoring).table, flags_of(gel_one, scoring))
}

test "a plant starts ticked if it has missing data, a flagged lane or no row" {
  // Lane 19 is smeared, so it's flagged, though it has no missing data.
  var scoring = assisted(gel_one)
  expect ticked(scoring) == [2, 5, 6, 9, 11, 13, 15, 19]
  change_lane(edit scoring, :first, 3, lane => lane.role = :reference(:mass))
  change_run(edit scoring, :first, part => part.remove_lane(2))
  expect ticked(scoring) == [2, 3, 4, 5, 6, 9, 11, 13, 15, 19]
  expect ticked(Scoring()).size == 16
}

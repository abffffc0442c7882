// The claims take a scoring as it's given, so they hold for one that's untrue to the gel. These
// tests spoil a good scoring as a person might, and expect the results to be true or else to be
// flagged.
import ../rules/analysis { Analysis }
import ../rules/scoring { Scoring }
import ./answers
import ./examples { scored }
import ./gel { Gel, GelId, Quality }
import ./review

// Whether the page asks her to check each lane.
fn flags(gel: Gel, scoring: Scoring, analysis: Analysis) -> List<Bool> {
  List.filled_by(scoring.lanes.size, at => {
    review.concern_about(at, scoring.lanes[at], analysis, gel) is not none
  })
}

test "with a ladder at each end and none between, a duplicate isn't missed without a warning" {
  gel = Gel(GelId { number: 2, quality: Quality.typical })
  var scoring = scored(gel)
  for at in [13, 6] { scoring.remove_lane(at) }
  analysis = Analysis.of(scoring)
  expect answers.answers(gel, scoring, analysis).all(answer => answer.outcome != :missed)
    or flags(gel, scoring, analysis).has(true)
}

import ../rules/examples { ladder_at, lane_at, scoring_of }
import ./gel { GelId }

fn concerns(take lanes: List<Lane>) -> List<Concern?> {
  for edit lane in lanes { lane.name = "Her own name for it" }
  analysis = Analysis.of(scoring_of(lanes))
  gel = Gel(GelId { number: 3, quality: :tidy })  // It was loaded with the mass ladder.
  List.filled_by(lanes.size, at => concern_about(at, lanes[at], analysis, gel, []))
}

test "each kind of doubtful lane is noticed, and a sound or a failed one isn't" {
  usual = [200, 300, 400, 500]
  var failed = lane_at(300, [200])
  failed.is_failed = true
  lanes = [
    ladder_at(76),
    lane_at(132, usual),
    lane_at(188, [200]),
    lane_at(244, [650]),
    failed,
    lane_at(356, [200, 300]),
    ladder_at(412),
    ladder_at(804),
    lane_at(860, usual),
    lane_at(1140, usual, role: :reference(:mass)),
  ]

  expected: List<Concern?> = [
    none, none, :sparse, :empty, none, none, none, none, :uncorrected,
    :miscounted(4, 6),
  ]
  expect concerns(lanes) == expected
  expect concerns([ladder_at(76), lane_at(132, usual), lane_at(412, usual), ladder_at(804)])
    == [none, :uncurved, :unlabeled_ladder, none]
}

test "a ladder with a band missed and a speck marked is noticed" {
  expect concerns([lane_at(76, [100, 200, 300, 500, 600, 680], role: :reference(:mass))])
    == [:misspaced]
}

test "a ladder with one certain mark or none is flagged, since it leaves the gel with no sizes" {
  var doubtful = ladder_at(76)
  for at in each(0, 1)..6 { doubtful.set_uncertain(at, true) }
  expect concerns([doubtful]) == [:too_uncertain]
}

test "whichever rungs are doubted, confirming those of the flagged ladders gives the gel a range" (
  doubts: [[Bool; 6]; 3],
) {
  middles = [76, 412, 804]
  var lanes = middles.map(x => ladder_at(x))
  for at, doubted in doubts {
    for i, is_uncertain in doubted { lanes[at].set_uncertain(i, is_uncertain) }
  }

  had_range = Calibration.of(lanes) is not none
  for at, concern in concerns(lanes) {
    if concern is none { continue }
    expect doubts[at].has(true) and (concern == :too_uncertain) == not had_range
    lanes[at] = ladder_at(middles[at])
  }

  expect Calibration.of(lanes) is not none
}

test "a ladder's doubted sizes are named, unless it has another flag" {
  var doubtful = ladder_at(76), misplaced = ladder_at(132)
  doubtful.set_uncertain(1, true)
  misplaced.set_uncertain(2, true)
  [some(first), second] = concerns([doubtful, misplaced]) else panic("the first is flagged")
  expect second == :mislabeled
  expect first.advice()
    == "The mark for 1200 bp is uncertain, so that size is left out for the whole gel. Confirm it, or say that the lane failed."
}

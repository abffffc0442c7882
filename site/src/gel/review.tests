import ../rules/examples { ladder_at, lane_at, scoring_of, with_rerun }
import ./gel { GelId }

fn concerns(take lanes: List<Lane>) -> List<Concern?> {
  for edit lane in lanes { lane.name = "Her own name for it" }
  analysis = Analysis.of(scoring_of(lanes))
  gel = Gel(GelId { number: 3, quality: :tidy })  // It was loaded with the mass ladder.
  List.filled_by(lanes.size, at => concern_about(at, lanes[at], analysis, gel, []))
}

test "each kind of doubtful lane is noticed, and a sound or a failed one isn't" {
  usual = [200, 300, 400, 500]
  var failed = lane_at(300, [200])
  failed.is_failed = true
  lanes = [
    ladder_at(76),
    lane_at(132, usual),
    lane_at(188, [200]),
    lane_at(244, [650]),
    failed,
    lane_at(356, [200, 300]),
    ladder_at(412),
    ladder_at(804),
    lane_at(860, usual),
    lane_at(1140, usual, role: :reference(:mass)),
  ]

  expected: List<Concern?> = [
    none, none, :sparse, :empty, none, none, none, none, :uncorrected,
    :miscounted(4, 6),
  ]
  expect concerns(lanes) == expected
  expect concerns([ladder_at(76), lane_at(132, usual), lane_at(412, usual), ladder_at(804)])
    == [none, :uncurved, :unlabeled_ladder, none]
}

test "a ladder with a band missed and a speck marked is noticed" {
  expect concerns([lane_at(76, [100, 200, 300, 500, 600, 680], role: :reference(:mass))])
    == [:misspaced]
}

test "a ladder whose marks are well spaced is noticed if one is more than 6 pixels off its band" {
  (band, concern) = each<(Int, Concern?)>((306, none), (307, :off_band))
  analysis = Analysis.of(scoring_of([ladder_at(76)]))
  seen = Sighting { x: 76, bands: [100, 200, band, 400, 500, 600], is_smeared: false }
  gel = Gel(GelId { number: 3, quality: :tidy })
  expect concern_about(0, ladder_at(76), analysis, gel, [seen]) == concern
}

test "a ladder with one certain mark or none is flagged, since it leaves the gel with no sizes" {
  var doubtful = ladder_at(76)
  for at in each(0, 1)..6 { doubtful.set_uncertain(at, true) }
  expect concerns([doubtful]) == [:too_uncertain]
}

test "whichever rungs are doubted, confirming those of the flagged ladders gives the gel a range" (
  doubts: [[Bool; 6]; 3],
) {
  middles = [76, 412, 804]
  var lanes = middles.map(x => ladder_at(x))
  for at, doubted in doubts {
    for i, is_uncertain in doubted { lanes[at].set_uncertain(i, is_uncertain) }
  }

  had_range = Calibration.of(lanes) is not none
  for at, concern in concerns(lanes) {
    if concern is none { continue }
    expect doubts[at].has(true) and (concern == :too_uncertain) == not had_range
    lanes[at] = ladder_at(middles[at])
  }

  expect Calibration.of(lanes) is not none
}

test "a ladder's doubted sizes are named, unless it has another flag" {
  var doubtful = ladder_at(76), misplaced = ladder_at(132)
  doubtful.set_uncertain(1, true)
  misplaced.set_uncertain(2, true)
  [some(first), second] = concerns([doubtful, misplaced]) else panic("the first is flagged")
  expect second == :mislabeled
  expect first.advice()
    == "The mark for 1200 bp is uncertain, so that size is placed from the other references. Confirm it if you can."
}

// The ladder in the first well has these marks doubted, and the other has 800 bp doubted.
fn advice_for(doubts: [Int], run: Run, has_rerun: Bool) -> Text {
  var lanes = [ladder_at(76), ladder_at(412)]
  for rung in doubts { lanes[0].set_uncertain(rung, true) }
  lanes[1].set_uncertain(2, true)
  var scoring = scoring_of(if run == :first { lanes[..] } else { [] })
  if has_rerun {
    scoring = with_rerun(scoring, [2], if run == :rerun { lanes[..] } else { [] })
  }

  gel = Gel { ..Gel(GelId { number: 3, quality: :tidy }), run }
  concern_about(0, lanes[0], Analysis.of(scoring), gel, [])?.advice() else ""
}

test "a warning says what's placed and what's left out, and when the runs may disagree" {
  (run, has_rerun) = each((Run.first, false), (Run.first, true), (Run.rerun, true))
  placed = "The mark for 400 bp is uncertain, so that size is placed from the other references."
  disagree = if has_rerun { " The runs' sizes may disagree." } else { "" }
  expect advice_for([3], run, has_rerun) == "{placed} Confirm it if you can."
  expect advice_for([0, 3, 5], run, has_rerun)
    == "{placed} The marks for 2000 and 100 bp are uncertain, so those sizes are left out of this run. Confirm them if you can."
  expect advice_for([2, 3], run, has_rerun)
    == "{placed} The mark for 800 bp is uncertain, so that size is left out of this run.{disagree} Confirm them if you can."
  expect advice_for([0, 1, 3, 4], run, has_rerun).ends_with("or say that the lane failed.")
}

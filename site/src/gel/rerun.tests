// Whole gels with their reruns, from the photographs to the results.
import ../rules/analysis { Analysis }
import ../rules/examples as small { change_lane, change_run, scoring_of }
import ../rules/lane { Lane, Outline }
import ../rules/rerun { Run }
import ../rules/scoring { Scoring }
import ./answers
import ./examples { flags_of, gel_one, rerun_of, scored }
import ./gel { Gel, GelId, Number, Quality }
import ./rerun_advice { worth_rerunning }

test "rerunning the doubtful plants finds every true duplicate, with no gap or conflict" {
  set_time_limit(120s)
  gel = Gel(GelId { number: each(1..=10), quality: each(Quality.typical, Quality.rough) })
  first = scored(gel)
  first_flags = flags_of(gel, first)
  scoring = rerun_of(gel, first, worth_rerunning(Analysis.of(first).table, first_flags))
  analysis = Analysis.of(scoring)
  expect analysis.table.rows.size == 16
  expect analysis.table.rows.all(row => row.calls.all(call => call is not :missing(_)))

  // The third typical gel has a plant that really has few bands, and its first lane stays flagged.
  flags = flags_of(gel, scoring)
  expect flags.first == first_flags.first and flags.rerun.all(it => it is none)
  found = answers.answers(gel, scoring, analysis)
  expect found.map(it => it.outcome) == List.filled(gel.true_duplicates().size, :found)
}

fn sizes_in(scoring: Scoring) -> List<Int?> {
  Analysis.of(scoring).table.rows
    .flat_map(row => row.samples.flat_map(sample => sample.bands))
    .map(band => band.reading.size().map(size => Int(size)))
}

// If one run's sizes drifted from the other's, a band that's on both would be read as two. Each of
// `doubts` is a run, one of its ladders and an inner mark.
test "while a size is certain in some ladder, doubting it in the others moves no band by over 2%" (
  number: Number,
  quality: Quality,
  doubts: List<(Run, u8, u8)>,
) {
  set_time_limit(120s)
  gel = Gel(GelId { number, quality })
  doubtless = rerun_of(gel, scored(gel), [2, 3, 4, 5, 6, 8, 9, 10])
  var scoring = copy doubtless
  for (run, ladder, inner) in doubts {
    lanes = copy scoring.lanes_of(run)
    rung = 1 + inner % (gel.ladder.sizes().size - 2)
    if lanes.count(it => it.role is not :plant and it.marks[rung].is_uncertain) == 3 { continue }
    at = lanes.find_where(it => it.number() == [1, 7, 14, 20][ladder % 4]) else panic("it's there")
    change_lane(edit scoring, run, at, it => it.set_uncertain(rung, true))
  }

  before = sizes_in(doubtless)
  for i, size in sizes_in(scoring) {
    expect (size is none) == (before[i] is none)
    if size is some(now) and before[i] is some(was) { expect 50 * (now - was).abs() <= was }
  }
}

test "a rerun lane that can't join is flagged, even before the rerun has a range" {
  var scoring = rerun_of(gel_one, scored(gel_one), [8, 19])
  change_run(edit scoring, :first, part => part.remove_lane(7))
  change_run(edit scoring, :rerun, part => {
    part.add_lane(Lane(Outline { left: 220, right: 268 }, name: "WN511"))
  })

  expect flags_of(gel_one, scoring).rerun == [none, :unjoined, none, :empty_well, none, none, none]
  change_run(edit scoring, :rerun, part => {
    for at in [6, 5, 4, 0] { part.remove_lane(at) }
  })

  expect flags_of(gel_one, scoring).rerun == [:unjoined, none, :empty_well]

  // The answer key still finds WN275, once its only lane can be sized.
  scoring = rerun_of(gel_one, scoring_of(scoring.lanes), [8])
  expect answers.answers(gel_one, scoring, Analysis.of(scoring)).map(it => it.outcome)
    == [:found, :found]
}

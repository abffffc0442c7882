// Whole gels with their reruns, from the photographs to the files.
import csv
import ../rules/analysis { Analysis }
import ../rules/exports
import ../rules/lane { Lane, Outline }
import ../rules/rerun { Run }
import ../rules/scoring { Scoring }
import ./answers
import ./examples { assisted, gel_one, rerun_of, scored }
import ./gel { Gel, GelId, Number, Quality }
import ./photo { Photo }
import ./review { Flags, concerns_about, export_warnings, worth_rerunning }
import ./survey { sightings }

fn flags_of(gel: Gel, scoring: Scoring) -> Flags {
  analysis = Analysis.of(scoring)
  again = scoring.rerun.map(made => {
    second = gel.rerun(made.choice)
    concerns_about(made.lanes, analysis, second, sightings(second, Photo.of(second)))
  })

  Flags {
    first: concerns_about(scoring.lanes, analysis, gel, sightings(gel, Photo.of(gel))),
    rerun: again else [],
  }
}

fn ticked(gel: Gel, scoring: Scoring) -> List<Int> {
  worth_rerunning(Analysis.of(scoring).table, flags_of(gel, scoring))
}

fn changed(scoring: Scoring, run: Run, change: fn(edit Scoring)) -> Scoring {
  var part = scoring.part(run)
  change(edit part)
  scoring.with_part(run, part)
}

test "a plant starts ticked if it has missing data, a flagged lane or no row" {
  // Lane 19 is smeared, so it's flagged, though it has no missing data.
  var scoring = assisted(gel_one)
  expect ticked(gel_one, scoring) == [2, 5, 6, 9, 11, 13, 15, 19]
  scoring.change_lane(3, lane => lane.role = :reference(:mass))
  scoring.remove_lane(2)
  expect ticked(gel_one, scoring) == [2, 3, 4, 5, 6, 9, 11, 13, 15, 19]
  expect ticked(gel_one, Scoring()).size == 16
}

test "rerunning the doubtful plants finds every true duplicate, with no gap or conflict" {
  set_time_limit(120s)
  gel = Gel(GelId { number: each(1..=10), quality: each(Quality.typical, Quality.rough) })
  first = scored(gel)
  scoring = rerun_of(gel, first, ticked(gel, first))
  analysis = Analysis.of(scoring)
  expect analysis.table.rows.size == 16
  expect analysis.table.rows.all(row => row.calls.all(call => call is not :missing(_)))

  // The third typical gel has a plant that really has few bands, and its first lane stays flagged.
  flags = flags_of(gel, scoring)
  expect flags.first == flags_of(gel, first).first and flags.rerun.all(it => it is none)
  found = answers.answers(gel, scoring, analysis)
  expect found.map(it => it.outcome) == List.filled(gel.true_duplicates().size, :found)
}

fn sizes_in(scoring: Scoring) -> List<Int?> {
  Analysis.of(scoring).table.rows
    .flat_map(row => row.samples.flat_map(sample => sample.bands))
    .map(band => band.reading.size().map(size => Int(size)))
}

// If one run's sizes drifted from the other's, a band that's on both would be read as two. Each of
// `doubts` is a run, one of its ladders and an inner mark.
test "while a size is certain in some ladder, doubting it in the others moves no band by over 2%" (
  number: Number,
  quality: Quality,
  doubts: List<(Run, u8, u8)>,
) {
  set_time_limit(120s)
  gel = Gel(GelId { number, quality })
  doubtless = rerun_of(gel, scored(gel), [2, 3, 4, 5, 6, 8, 9, 10])
  var scoring = copy doubtless
  for (run, ladder, inner) in doubts {
    lanes = copy scoring.lanes_of(run)
    rung = 1 + inner % (gel.ladder.sizes().size - 2)
    if lanes.count(it => it.role is not :plant and it.marks[rung].is_uncertain) == 3 { continue }
    at = lanes.find_where(it => it.number() == [1, 7, 14, 20][ladder % 4]) else panic("it's there")
    scoring =
      changed(scoring, run, part => part.change_lane(at, it => it.set_uncertain(rung, true)))
  }

  before = sizes_in(doubtless)
  for i, size in sizes_in(scoring) {
    expect (size is none) == (before[i] is none)
    if size is some(now) and before[i] is some(was) { expect 50 * (now - was).abs() <= was }
  }
}

test "a rerun lane that can't join is flagged, even before the rerun has a range" {
  var scoring = rerun_of(gel_one, scored(gel_one), [8, 19])
  scoring.remove_lane(7)
  scoring = changed(scoring, :rerun, part => {
    part.add_lane(Lane(Outline { left: 220, right: 268 }, name: "WN511"))
  })

  expect flags_of(gel_one, scoring).rerun == [none, :unjoined, none, :empty_well, none, none, none]
  scoring = changed(scoring, :rerun, part => {
    for at in [6, 5, 4, 0] { part.remove_lane(at) }
  })

  expect flags_of(gel_one, scoring).rerun == [:unjoined, none, :empty_well]

  // The answer key still finds WN275, once its only lane can be sized.
  scoring = rerun_of(gel_one, scoring.part(:first), [8])
  expect answers.answers(gel_one, scoring, Analysis.of(scoring)).map(it => it.outcome)
    == [:found, :found]
}

test "a warning cell has each lane's warning, any conflict, and then each run's flagged references" {
  var scoring = rerun_of(gel_one, assisted(gel_one), [19])
  scoring.change_lane(13, ladder => ladder.set_uncertain(2, true))
  scoring = changed(scoring, :rerun, part => {
    part.change_lane(1, lane => lane.name = "")
    part.change_lane(0, ladder => ladder.set_uncertain(2, true))
  })

  table = Analysis.of(scoring).table
  flags = flags_of(gel_one, scoring)
  warnings = export_warnings(scoring, table, flags)
  checks = "Check reference lane 14. Check reference lane R1."
  expect warnings[..15].all(warning => warning == checks)
  expect warnings[15]
    == [
      "There are far fewer bands than usual. If the lane failed, say so, or its gaps count as absences.",
      "The loading sheet has WN511 here, but this lane has no name.",
      "The runs disagree.",
      checks,
    ].join(" ")

  bands = csv.rows(exports.bands(table, warnings), ',').filter(row => row[0] == "WN511")
  expect bands.map(row => row[1]) == ["19", "19", "R2", "R2", "R2", "R2", "R2", "R2"]
  expect bands.all(row => row[7] == warnings[15])
  expect csv.rows(exports.presence(table, warnings), ',')[16][..2] == ["WN511", "19+R2"]
}

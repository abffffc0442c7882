import ../rules/analysis { Analysis }
import ../rules/examples as small { choice_of, part_of }
import ../rules/lane { Mark }
import ../rules/scoring { Tolerance, finest_tolerance }
import ./answers
import ./examples { assisted, rerun_of, scored }
import ./gel { GelId, Number, Quality }
import ./review
import ./survey

test "the whole method agrees with what was really loaded" {
  set_time_limit(120s)
  gel = Gel(GelId {
    number: each(1..=15),
    quality: each(Quality.tidy, Quality.typical, Quality.rough),
  })

  scoring = scored(gel)
  analysis = Analysis.of(scoring)
  seen = survey.sightings(gel, Photo.of(gel))
  for at, lane in scoring.lanes {
    if lane.role is :reference(_) {
      expect review.concern_about(at, lane, analysis, gel, seen) is none
    }
  }

  table = analysis.table
  for row in table.rows {
    if row.samples[0].is_failed { continue }
    fragments = gel.fragments_in(gel.wells[row.samples[0].lane]).sorted_by(it => -it.size)
    expect row.samples[0].bands.size == fragments.size
    for i, band in row.samples[0].bands {
      expect band.mark.is_uncertain == (fragments[i].brightness < 0.2)
      match band.reading.size() {
        some(size) => expect (F64(size) / fragments[i].size - 1.0).abs() < 0.03
        none => expect not 150.0 < fragments[i].size < 1500.0
      }
    }

    expect not row.calls.has(:missing(:close_band))
  }

  listed = analysis.pairs.map(pair => {
    (table.rows[pair.first].name(), table.rows[pair.second].name())
  })

  expect gel.true_duplicates().all(duplicate => listed.has(duplicate))
}

test "no tolerance that a scoring can have tells true duplicates apart" {
  set_time_limit(120s)
  gel = Gel(GelId {
    number: each(1..=5),
    quality: each(Quality.tidy, Quality.typical, Quality.rough),
  })

  var scoring = scored(gel)
  for thousandths in 0..=1000 {
    scoring.tolerance = Tolerance.of(thousandths) else continue
    found = answers.answers(gel, scoring, Analysis.of(scoring))
    expect found.all(answer => answer.outcome != :missed)
  }
}

// Half of the plants are rerun, since two runs' readings of a band are the farthest apart.
test "at the finest tolerance, no plant is absent from a band that it really has" (
  number: Number,
  quality: Quality,
) {
  set_time_limit(120s)
  gel = Gel(GelId { number, quality })
  var scoring = rerun_of(gel, scored(gel), [2, 3, 4, 5, 6, 8, 9, 10])
  scoring.tolerance = finest_tolerance
  table = Analysis.of(scoring).table
  for i, group in table.groups.list {
    if not table.rows.any(row => row.calls[i] == :present) { continue }
    for row in table.rows.filter(row => row.calls[i] == :absent) {
      :plant(plant) = gel.wells[row.samples[0].lane].load else panic("each row is a plant's")
      expect plant.fresh.all(it => (F64(group.size()) / it.size - 1.0).abs() > 0.05)
    }
  }
}

test "helping twice adds nothing, and what was done by hand is kept" {
  gel = Gel(GelId { number: 1, quality: :typical })
  var scoring = part_of([Lane(Outline { left: 100, right: 170 }, name: "Mine")])
  scoring.change_lane(0, it => it.add_mark(Mark { depth: 300 }))
  outline_wells(edit scoring, gel)
  find_all_bands(edit scoring, Photo.of(gel))
  expect scoring.lanes.size == 20 and scoring.lanes[2].outline == Outline { left: 170, right: 212 }
  expect scoring.lanes[1].name == "Mine" and scoring.lanes[1].marks == [Mark { depth: 300 }]

  once = copy scoring
  outline_wells(edit scoring, gel)
  scoring.change_lane(0, it => find_bands(edit it, Photo.of(gel)))
  expect scoring == once
}

test "a click near a band lands on it, and one far from any stays where it is" {
  gel = Gel(GelId { number: 1, quality: :typical })
  trace = Trace.of(Photo.of(gel), Outline { left: 52, right: 100 })
  depth = gel.depth_of(500.0, 76.0).to_int_clamped(0, 700)
  expect (trace.mark_at(depth + 5).depth - depth).abs() <= 1
  expect trace.mark_at(depth + 18).depth == depth + 18
}

// This band slopes, so its right end is seven pixels above its middle.
test "a click on the end of a faint band doesn't make it certain" {
  gel = Gel(GelId { number: 3, quality: :rough })
  expect Trace.of(Photo.of(gel), Outline { left: 1060, right: 1108 }).mark_at(494).is_uncertain
}

test "on a rerun, the helpers skip the empty wells, and find every band as a certain one" {
  set_time_limit(120s)
  first = Gel(GelId { number: each(1..=3), quality: each(Quality.tidy, Quality.rough) })
  gel = first.rerun(choice_of([3, 4, 8, 9, 10, 16, 19]))
  scoring = assisted(gel)
  expect scoring.lanes.map(lane => lane.number()) == [1, 2, 3, 4, 5, 6, 7, 8, 9, 14, 20]
  for lane in scoring.lanes {
    well = gel.wells[lane.number() - 1]
    expect lane.name == well.name() and (lane.role is :plant) == (well.load is not :ladder)
    expect lane.marks.size == gel.fragments_in(well).size
    expect lane.marks.all(mark => not mark.is_uncertain)
  }
}

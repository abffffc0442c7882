// The claims take a scoring as it's given, so they hold for one that's untrue to the gel. These
// tests spoil a good scoring as a person might, and expect the results to be true or else to be
// flagged.
import ../rules/analysis { Analysis }
import ../rules/examples as small { change_lane, change_run, scoring_of }
import ../rules/frame { Depth }
import ../rules/ladder { Ladder }
import ../rules/lane { Mark, Outline }
import ../rules/scoring { Scoring }
import ./answers
import ./assist
import ./examples { scored }
import ./gel { Gel, GelId, Number, Quality }
import ./photo { Photo }
import ./review
import ./survey { Sighting, sightings }

// Whether the page asks her to check each lane.
fn flags(gel: Gel, seen: [Sighting], scoring: Scoring, analysis: Analysis) -> List<Bool> {
  List.filled_by(scoring.lanes.size, at => {
    review.concern_about(at, scoring.lanes[at], analysis, gel, seen) is not none
  })
}

test "with a ladder at each end and none between, a duplicate isn't missed without a warning" {
  gel = Gel(GelId { number: 2, quality: Quality.typical })
  seen = sightings(gel, Photo.of(gel))
  var scoring = scored(gel)
  for at in [13, 6] {
    change_run(edit scoring, :first, part => part.remove_lane(at))
  }

  analysis = Analysis.of(scoring)
  expect answers.answers(gel, scoring, analysis).all(answer => answer.outcome != :missed)
    or flags(gel, seen, scoring, analysis).has(true)
}

test "whichever ladders are used, a lane that isn't flagged is sized within 3% of the truth" {
  set_time_limit(120s)
  gel = Gel(GelId { number: each(1..=3), quality: each(Quality.tidy, Quality.rough) })
  seen = sightings(gel, Photo.of(gel))
  var scoring = scored(gel)
  for choice in 1..16 {
    for bit, at in [0, 6, 13, 19] {
      change_lane(edit scoring, :first, at, it => it.is_failed = (choice >> bit) % 2 == 0)
    }

    analysis = Analysis.of(scoring)
    is_flagged = flags(gel, seen, scoring, analysis)
    for row in analysis.table.rows {
      if is_flagged[row.samples[0].lane] { continue }
      fragments = gel.fragments_in(gel.wells[row.samples[0].lane])
      for size in row.samples[0].bands.filter_map(band => band.reading.size()) {
        expect fragments.any(fragment => (F64(size) / fragment.size - 1.0).abs() < 0.03)
      }
    }
  }
}

// Without this, a page that flagged every lane would pass.
test "a well scored gel has no flags, even without one of its inner ladders" {
  set_time_limit(120s)
  gel = Gel(GelId { number: each(1..=3), quality: each(Quality.tidy, Quality.rough) })
  seen = sightings(gel, Photo.of(gel))
  var scoring = scored(gel)
  expect not flags(gel, seen, scoring, Analysis.of(scoring)).has(true)
  inner = each(6, 13)
  change_run(edit scoring, :first, part => part.remove_lane(inner))
  expect not flags(gel, seen, scoring, Analysis.of(scoring)).has(true)
}

test "wherever an outline is drawn and dragged, it's flagged unless it's over just the plant it names" {
  gel = Gel(GelId { number: 1, quality: Quality.typical })
  seen = sightings(gel, Photo.of(gel))
  for left in 40..200 by 7 {
    for width in [12, 48, 75, 104, 160] {
      for distance in [0, -30, 10, 56, 300] {
        var scoring = scoring_of([assist.new_lane(gel, Outline { left, right: left + width })])
        change_run(edit scoring, :first, it => it.shift_lane(0, :whole, distance))
        analysis = Analysis.of(scoring)
        outline = scoring.lanes[0].outline
        under = gel.wells.filter(well => outline.left <= well.x <= outline.right)
        expect flags(gel, seen, scoring, analysis)[0]
          or under.map(well => well.name()) == [analysis.table.rows[0].name()]
      }
    }
  }
}

test "however well its marks fit, a reference is flagged unless that ladder was loaded there" {
  gel = Gel(GelId { number: each(1..=3), quality: Quality.typical })
  seen = sightings(gel, Photo.of(gel))
  ladder = Ladder.all[each(0..3)]
  for well in gel.wells {
    var lane = assist.new_lane(gel, Outline { left: well.x - 24, right: well.x + 24 })
    lane.role = :reference(ladder)
    for size in ladder.sizes() {
      lane.add_mark(Mark { depth: gel.depth_of(F64(size), F64(well.x)).to_int_clamped(0, 740) })
    }

    scoring = scoring_of([lane])
    is_true = well.load is :ladder and ladder == gel.ladder
    expect flags(gel, seen, scoring, Analysis.of(scoring)) == [not is_true]
  }
}

test "whichever mark is left out, no band that's there is called absent without a flag" {
  set_time_limit(120s)
  gel = Gel(GelId { number: each(1..=3), quality: Quality.rough })
  seen = sightings(gel, Photo.of(gel))
  whole = scored(gel)
  for at, lane in whole.lanes {
    for mark in 0..lane.marks.size {
      var scoring = copy whole
      change_lane(edit scoring, :first, at, it => it.remove_mark(mark))
      analysis = Analysis.of(scoring)
      if flags(gel, seen, scoring, analysis)[at] { continue }
      row = analysis.table.row_for(:first, at)
        else panic("a ladder that's short of a mark is flagged")
      for fragment in gel.fragments_in(gel.wells[at]) {
        for i, group in analysis.table.groups.list {
          expect row.calls[i] != :absent or (F64(group.size()) / fragment.size - 1.0).abs() > 0.03
        }
      }
    }
  }
}

test "a ladder is flagged whichever of its marks is off its band" {
  gel = Gel(GelId { number: each(1..=3), quality: Quality.typical })
  seen = sightings(gel, Photo.of(gel))
  whole = scored(gel)
  for i, mark in whole.lanes[6].marks {
    var scoring = copy whole
    change_lane(edit scoring, :first, 6, it => it.move_mark(i, mark.depth + 8))
    expect flags(gel, seen, scoring, Analysis.of(scoring))[6]
  }
}

test "a smeared lane is flagged even if it has half as many bands as usual" {
  gel = Gel(GelId { number: 546, quality: Quality.rough })
  var scoring = scored(gel)
  expect scoring.lanes[9].is_failed
  change_lane(edit scoring, :first, 9, it => it.is_failed = false)
  expect flags(gel, sightings(gel, Photo.of(gel)), scoring, Analysis.of(scoring))[9]
}

test "however it's marked, a smeared lane is flagged until she says that it failed" (
  number: Number,
  depths: List<Depth>,
) {
  set_time_limit(120s)
  gel = Gel(GelId { number, quality: Quality.typical })
  var scoring = scored(gel)
  at = scoring.lanes.find_where(lane => lane.is_failed) else panic("a typical run has a smear")
  change_lane(edit scoring, :first, at, it => {
    it.is_failed = false
    for depth in depths { it.add_mark(Mark { depth }) }
  })

  expect flags(gel, sightings(gel, Photo.of(gel)), scoring, Analysis.of(scoring))[at]
}

test "whichever rungs are doubted, just those ladders are flagged, and no size moves unflagged" (
  doubts: List<(u8, u8)>,
) {
  set_time_limit(120s)
  gel = Gel(GelId { number: 1, quality: Quality.typical })
  doubtless = scored(gel)
  var scoring = copy doubtless
  for (ladder, rung) in doubts {
    at = [0, 6, 13, 19][ladder % 4]
    change_lane(edit scoring, :first, at, it => it.set_uncertain(rung % 11, true))
  }

  analysis = Analysis.of(scoring)
  is_flagged = flags(gel, sightings(gel, Photo.of(gel)), scoring, analysis)
  expect is_flagged.has(true) or analysis.table == Analysis.of(doubtless).table
  for at, lane in scoring.lanes {
    if lane.role is :reference(_) {
      expect is_flagged[at] == lane.marks.any(mark => mark.is_uncertain)
    }
  }
}

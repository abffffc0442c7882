import ../gel/examples { scored }
import ../gel/gel { GelId, Number, Quality }
import ../rules/examples as small { lane_at, part_of }
import ../rules/lane { Mark }

test "no slip of up to six pixels changes a scoring, whichever mark it's on" (
  number: Number,
  quality: Quality,
) {
  set_time_limit(120s)
  gel = Gel(GelId { number, quality })
  (photo, work) = (Photo.of(gel), Work { scoring: scored(gel).part(:first) })
  for lane in work.scoring.lanes {
    x = lane.outline.middle()
    for mark in lane.marks {
      held = Gesture.on_bands(work, Point { x, y: mark.depth }, photo)
      for slip in -6..=6 {
        expect held.ending_at(Point { x, y: mark.depth + slip }, gel).scoring == work.scoring
      }
    }
  }
}

type Nearby = Int where 205 <= it <= 275

// The first ladder has bands at 1000, 900 and 800 bp here, which are about 15 pixels apart.
test "a mark lands on the nearest band in reach that has no other, or else stays where it's let go" (
  marked: [(Nearby, Bool); 3],
) {
  set_time_limit(120s)
  gel = Gel(GelId { number: 1, quality: :typical })
  photo = Photo.of(gel)
  var lane = lane_at(76, [])
  for (depth, is_uncertain) in marked {
    lane.add_mark(Mark { depth, is_uncertain, note: "{depth}" })
  }

  bands = Trace.of(photo, lane.outline).bands().map(band => Int(band.depth))
  expect bands.count(band => 205 <= band <= 275) >= 3
  for at, mark in lane.marks {
    held =
      Gesture.on_bands(Work { scoring: part_of([lane]) }, Point { x: 76, y: mark.depth }, photo)
    others = lane.marks.filter(other => other != mark).map(other => Int(other.depth))
    free = bands.filter(band => others.all(other => (other - band).abs() > 6))
    for y in 195..=285 {
      var expected = copy lane
      expected.move_mark(at, y)
      dropped = Int(expected.marks[at].depth)
      if free.min_by(band => (band - dropped).abs()) is some(band) and (band - dropped).abs() <= 6 {
        expected.move_mark(at, band)
      }

      expect held.ending_at(Point { x: 76, y }, gel).scoring.lanes == [expected]
    }
  }
}

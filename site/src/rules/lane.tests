import ./examples { lane_at }

fn depths(lane: Lane) -> List<Int> { lane.marks.map(mark => Int(mark.depth)) }

test "marks are kept from the top down, and marking a band again keeps its note" {
  var lane = lane_at(100, [300, 100])
  expect lane.add_mark(Mark { depth: 200, note: "faint" }) == 1
  expect lane.add_mark(Mark { depth: 200 }) == 1
  expect depths(lane) == [100, 200, 300] and lane.marks[1].note == "faint"
}

test "a mark stops at its neighbors, and at the ends of the gel" {
  var lane = lane_at(100, [100, 200, 300])
  lane.move_mark(1, 900)
  lane.move_mark(0, -50)
  lane.move_mark(2, 900)
  expect depths(lane) == [0, 299, frame.height]
}

test "the nearest mark is found only if it's within reach" {
  lane = lane_at(100, [100, 108])
  expect lane.mark_near(105, 6) == 1
  expect lane.mark_near(114, 6) == 1 and lane.mark_near(115, 6) is none
}

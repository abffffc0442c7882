import ./examples { lane_at, part_of }

fn edges(scoring: RunScoring) -> List<(Int, Int)> {
  scoring.lanes.map(it => (Int(it.outline.left), Int(it.outline.right)))
}

test "lanes are kept from left to right, and may touch but not overlap" {
  var scoring = part_of([lane_at(300, []), lane_at(100, [])])
  expect scoring.add_lane(lane_at(119, [])) is none
  expect scoring.add_lane(lane_at(120, [])) == 1
  expect edges(scoring) == [(90, 110), (110, 130), (290, 310)]
  expect scoring.gap_around(200) == (130, 290) and scoring.gap_around(400) == (310, 1200)
}

test "a dragged lane stops at its neighbor, and keeps its marks" {
  var scoring = part_of([lane_at(100, [250]), lane_at(200, [])])
  scoring.shift_lane(0, :whole, 500)
  expect edges(scoring) == [(170, 190), (190, 210)] and scoring.lanes[0].marks.size == 1
}

test "an edge stops at the side of the gel, and before the lane gets too narrow" {
  var scoring = part_of([lane_at(100, [])])
  scoring.shift_lane(0, :left_edge, -500)
  expect edges(scoring) == [(0, 110)]
  scoring.shift_lane(0, :right_edge, -500)
  expect edges(scoring) == [(0, 12)]
}

test "any drags leave the lanes in place in the list" (drags: List<(Bool, Grip, i16)>) {
  var scoring = part_of([lane_at(100, [], name: "a"), lane_at(200, [], name: "b")])
  for (is_first, grip, distance) in drags {
    scoring.shift_lane(if is_first { 0 } else { 1 }, grip, distance)
  }

  expect scoring.lanes.map(it => it.name) == ["a", "b"]
}

test "a change that would cover a neighbor keeps the old outline, and the rest of the change" {
  var scoring = part_of([lane_at(100, []), lane_at(200, []), lane_at(300, [])])
  scoring.change_lane(1, it => {
    it.outline = each(Outline { left: 109, right: 210 }, Outline { left: 190, right: 291 })
    it.is_failed = true
  })

  expect edges(scoring) == [(90, 110), (190, 210), (290, 310)]
  expect scoring.lanes.map(it => it.is_failed) == [false, true, false]
}

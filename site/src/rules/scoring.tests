import ./examples { choice_of, lane_at, scoring_of, with_rerun }

fn edges(scoring: Scoring) -> List<(Int, Int)> {
  scoring.lanes.map(it => (Int(it.outline.left), Int(it.outline.right)))
}

test "lanes are kept from left to right, and may touch but not overlap" {
  var scoring = scoring_of([lane_at(300, []), lane_at(100, [])])
  expect scoring.add_lane(lane_at(119, [])) is none
  expect scoring.add_lane(lane_at(120, [])) == 1
  expect edges(scoring) == [(90, 110), (110, 130), (290, 310)]
  expect scoring.gap_around(200) == (130, 290) and scoring.gap_around(400) == (310, 1200)
}

test "a dragged lane stops at its neighbor, and keeps its marks" {
  var scoring = scoring_of([lane_at(100, [250]), lane_at(200, [])])
  scoring.shift_lane(0, :whole, 500)
  expect edges(scoring) == [(170, 190), (190, 210)] and scoring.lanes[0].marks.size == 1
}

test "an edge stops at the side of the gel, and before the lane gets too narrow" {
  var scoring = scoring_of([lane_at(100, [])])
  scoring.shift_lane(0, :left_edge, -500)
  expect edges(scoring) == [(0, 110)]
  scoring.shift_lane(0, :right_edge, -500)
  expect edges(scoring) == [(0, 12)]
}

test "any drags leave the lanes in place in the list" (drags: List<(Bool, Grip, i16)>) {
  var scoring = scoring_of([lane_at(100, [], name: "a"), lane_at(200, [], name: "b")])
  for (is_first, grip, distance) in drags {
    scoring.shift_lane(if is_first { 0 } else { 1 }, grip, distance)
  }

  expect scoring.lanes.map(it => it.name) == ["a", "b"]
}

test "a change that would cover a neighbor keeps the old outline, and the rest of the change" {
  var scoring = scoring_of([lane_at(100, []), lane_at(200, []), lane_at(300, [])])
  scoring.change_lane(1, it => {
    it.outline = each(Outline { left: 109, right: 210 }, Outline { left: 190, right: 291 })
    it.is_failed = true
  })

  expect edges(scoring) == [(90, 110), (190, 210), (290, 310)]
  expect scoring.lanes.map(it => it.is_failed) == [false, true, false]
}

fn two_runs() -> Scoring {
  with_rerun(scoring_of([lane_at(100, [250])]), [3, 19], [lane_at(132, [300]), lane_at(188, [])])
}

test "a change to one run's part leaves the other run, and a second rerun changes nothing" {
  var part = two_runs().part(:rerun)
  part.remove_lane(0)
  var changed = two_runs().with_part(:rerun, part)
  changed.add_rerun(choice_of([5]))
  expect edges(changed) == [(90, 110)] and edges(changed.part(:rerun)) == [(178, 198)]
  expect changed.rerun?.choice == choice_of([3, 19])
}

test "a rerun is saved with its gel, and a gel with none has no field for it" {
  expect json.decode<Scoring>(json.encode(two_runs())) == two_runs()
  expect json.encode(Scoring()) == `{"stet_version":3,"lanes":[],"tolerance":30}`
}

test "a saved rerun isn't loaded if its plants or its lanes are impossible" {
  (sound, spoiled) = each(
    ("[3,19]", "[]"),
    ("[3,19]", "[19,3]"),
    ("[3,19]", "[3,3]"),
    ("[3,19]", "[3,7]"),
    (`"left":178`, `"left":130`),
  )
  expect json.try_decode<Scoring>(json.encode(two_runs()).replace(sound, spoiled)) is none
}

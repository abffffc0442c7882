import ./examples { choice_of, lane_at, scoring_of, with_rerun }

fn two_runs() -> Scoring {
  with_rerun(scoring_of([lane_at(100, [250])]), [3, 19], [lane_at(132, [300]), lane_at(188, [])])
}

test "a change to one run's part leaves the other run, and a second rerun changes nothing" {
  var part = two_runs().part(:rerun)
  part.remove_lane(0)
  var changed = two_runs().with_part(:rerun, part)
  changed.add_rerun(choice_of([5]))
  expect changed.lanes == [lane_at(100, [250])] and changed.lanes_of(:rerun) == [lane_at(188, [])]
  expect changed.rerun?.choice == choice_of([3, 19])
}

test "a rerun is saved with its gel, and a gel with none has no field for it" {
  expect json.decode<Scoring>(json.encode(two_runs())) == two_runs()
  expect json.encode(Scoring()) == `{"stet_version":3,"lanes":[],"tolerance":30}`
}

test "a saved rerun isn't loaded if its plants or its lanes are impossible" {
  (sound, spoiled) = each(
    ("[3,19]", "[]"),
    ("[3,19]", "[19,3]"),
    ("[3,19]", "[3,3]"),
    ("[3,19]", "[3,7]"),
    (`"left":178`, `"left":130`),
  )
  expect json.try_decode<Scoring>(json.encode(two_runs()).replace(sound, spoiled)) is none
}

import test_tabs { css, open_tab }
import ./driving {
  exported, glow_at, lane_link, lane_numbers, open_saved, open_scored, pair_rows, row_of, score,
  table_rows,
}
import ./gel/examples as gels { gel_one }
import ./rules/scoring { Scoring }
import ./rules/examples { ladder_at, lane_at, scoring_of }

with test_tabs

test "README.md's example goes from a blank gel to two identical pairs" {
  set_time_limit(120s)
  tab = open_tab("/")
  score(tab)
  expect pair_rows(tab) == ["WN275 and WN422 Identical 7 0", "WN316 and WN365 Match with gaps 7 1"]
  tab.click(lane_link("lane 19"))
  tab.click("This lane failed")
  expect row_of(tab, "WN511") == "19 {"?".repeat(15)}"
  tab.click("WN316 at 646 bp: missing, because the band is uncertain")
  tab.click("Certain")
  expect pair_rows(tab) == ["WN275 and WN422 Identical 7 0", "WN316 and WN365 Identical 8 0"]
  tab.click("This gel is simulated. Check the answer")
  expect tab.texts(css(".key .badge")) == ["Found", "Found"]
}

test "the photograph glows where the first ladder has its 500 bp band" {
  tab = open_tab("/")
  expect glow_at(tab, 76, 341) > 200 and glow_at(tab, 76, 360) < 60
}

test "more exposure brings up a faint band, and a negative shows bands as dark" {
  tab = open_tab("/")
  faint = glow_at(tab, 132, 500)
  tab.type("Exposure", "2")
  expect glow_at(tab, 132, 500) > 2 * faint
  tab.click("Negative")
  expect glow_at(tab, 76, 341) < 30 and glow_at(tab, 20, 700) > 180
}

test "the page fits a phone, before and after it has results" {
  tab = open_tab("/")
  tab.resize(390, 800)
  for button in ["Outline all", "Find bands", "Label ladders", "Next doubt"] {
    expect not tab.overflows_horizontally(css("html"))
    tab.click(button)
  }

  expect not tab.overflows_horizontally(css("html"))
}

test "random use of a scored gel breaks nothing" {
  set_time_limit(180s)
  tab = open_scored()
  tab.set_frame_rate(4)
  tab.run_random_steps(40)
}

// Lane 19 is smeared, and hasn't been said to have failed, so WN511's runs disagree.
fn with_conflict() -> Scoring {
  gels.rerun_of(gel_one, gels.assisted(gel_one), [2, 5, 6, 9, 11, 13, 15, 19])
}

test "a gel with a rerun fits a phone, and so does the dialog that makes one" {
  set_time_limit(120s)
  tab = open_saved(with_conflict())
  tab.resize(390, 800)
  for button in [
    "Rerun", lane_link("lane R10"), "Remove rerun", "Remove the rerun", "Rerun plants",
  ] {
    tab.click(button)
    expect not tab.overflows_horizontally(css("html"))
  }

  box = tab.bounding_box(css("dialog"))
  expect box.x >= 0.0
    and box.x + box.width <= 390.0
    and not tab.overflows_horizontally(css("dialog"))
}

// This species has the longest name.
test "the tabs don't push the bench out of a laptop's window" {
  set_time_limit(120s)
  tab = open_scored(number: 9995)
  tab.resize(1280, 800)
  tab.click("Rerun plants")
  tab.click("Make the rerun")
  bench = tab.bounding_box(css("#bench"))
  expect bench.y + bench.height - tab.bounding_box(css(".page")).y <= 800.0
}

test "random use of a gel with a rerun breaks nothing" {
  set_time_limit(180s)
  tab = open_saved(with_conflict())
  tab.click("Rerun")
  tab.set_frame_rate(4)
  tab.run_random_steps(40)
}

// No lane here has its well's number for its position, and two share the tenth well, at 580.
test "every place that numbers a lane gives its well, and two lanes with one number stay two" {
  set_time_limit(120s)
  tab = open_saved(scoring_of([
    lane_at(188, [300]),
    ladder_at(412),
    lane_at(568, [300, 400]),
    lane_at(592, [300, 500]),
    lane_at(1180, [300]),
  ]))
  numbers = [3, 7, 10, 10, 20]
  expect lane_numbers(tab) == numbers.map(number => "{number}")
  expect tab.texts(css("[aria-label=Duplicates] .alert button"))
    == numbers.map(number => "lane {number}")
  for number in numbers {
    tab.press("]")
    expect tab.texts(css("aside h2")) == ["Lane {number}"]
  }

  expect table_rows(tab) == [
    "Lane 3 3 1 0 0 1 0 0",
    "Lane 10 10 1 1 0 2 0 1",
    "Lane 10 10 1 0 1 2 0 1",
    "Lane 20 20 1 0 0 1 0 0",
  ]
  expect tab.texts(css("[aria-label='Upper plant'] option"))
    == [3, 10, 10, 20].map(number => "Lane {number} (lane {number})")
  expect tab.texts(css("#pairs tbody button")) == ["Lane 3 and Lane 20"]
  expect exported(tab, "Export pairs").1[1].starts_with("Lane 3|3|Lane 20|20|")
  for (button, plants) in [
    ("Export table", [3, 10, 10, 20].list()),
    ("Export bands and notes", [3, 10, 10, 10, 10, 20].list()),
  ] {
    rows = exported(tab, button).1[1..].list()
    expect rows.size == plants.size
    for i, row in rows {
      expect row.starts_with("Lane {plants[i]}|{plants[i]}|") and row.ends_with(" lane 7.")
    }
  }
}

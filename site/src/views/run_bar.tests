import test_tabs { BrowserTab, css, open_tab }
import ../driving {
  click_gel, drag_gel, glow_at, lane_names, lane_numbers, rerun_plants, run_gel, score, start_over,
  statuses, ticked,
}
import ../gel/gel { Gel, GelId }
import ../rules/examples { choice_of }

with test_tabs

// The open run's tab, if there's a choice of two.
fn open_run(tab: BrowserTab) -> List<Text> {
  if tab.texts(css("[role=tab]")) == ["First run"] { return [] }
  tab.texts(css("[role=tab][aria-selected=true]"))
}

fn saved(tab: BrowserTab) -> Text { tab.stored(:local, "gel-scoring/1/typical") else "" }

test "the dialog lists the sixteen plants, needs one of them, and Cancel changes nothing" {
  set_time_limit(120s)
  tab = open_tab("/")
  tab.click("Rerun plants")
  plants = ticked(tab)
  expect plants.size == 16 and plants[0] == "WN122" and plants[15] == "WN511"
  for plant in plants { tab.click(plant) }
  expect tab.is_disabled("Make the rerun") and tab.is_visible("Choose at least one plant.")
  tab.click("WN125")
  expect tab.is_enabled("Make the rerun") and tab.is_visible("1 plant chosen.")
  tab.click("Cancel")
  expect saved(tab) == "" and tab.is_disabled("Undo") and open_run(tab) == []
  tab.click("Rerun plants")
  expect ticked(tab) == plants
}

test "each run has its own picture, loading sheet, lanes and steps" {
  set_time_limit(120s)
  tab = open_tab("/")
  click_gel(tab, 132, 70)
  rerun_plants(tab, ["WN511", "WN125"])
  expect open_run(tab) == ["Rerun"] and not tab.is_visible("Rerun plants")
  expect tab.texts(css("aside ol li"))[..4] == ["100 bp ladder", "WN125", "WN511", "Empty"]
  expect tab.attribute(css("aside ol li:last-child"), "data-well") == "R20"
  again = Gel(GelId { number: 1, quality: :typical }).rerun(choice_of([3, 19]))
  bright_rung = again.depth_of(500.0, 76.0).to_int_clamped()
  expect glow_at(tab, 76, bright_rung) > 200 and lane_names(tab) == []
  score(tab)
  expect lane_numbers(tab).join(" ") == "R1 R2 R3 R7 R14 R20"

  // Neither plant has a lane on the first run to join.
  expect statuses(tab) == ["6 of 6 wells", "60 marked", "4 in use, 100–1500 bp", "0 bands, 2 lanes"]
  tab.click("Next doubt")
  expect tab.texts(css("aside h2")) == ["Lane R2"]
  tab.click("First run")
  expect lane_numbers(tab).join(" ") == "2"
    and glow_at(tab, 76, bright_rung) < 60
    and tab.is_visible("Loading sheet")
  expect statuses(tab)[..3] == ["1 of 20 wells", "0 marked", "None in use"]
}

test "a click finds the rerun's own band, and Straighten levels the rerun's own ladders" {
  set_time_limit(120s)
  tab = open_tab("/")
  tab.set_frame_rate(4)
  rerun_plants(tab, ["WN122"])
  tab.click("Outline all")
  again = Gel(GelId { number: 1, quality: :typical }).rerun(choice_of([2]))
  click_gel(tab, 76, again.depth_of(100.0, 76.0).to_int_clamped())
  expect tab.count(css(".mark")) == 1 and tab.count(css(".mark.uncertain")) == 0
  for button in ["Find in this lane", "Find bands", "Label ladders"] { tab.click(button) }
  level = again.depth_of(100.0, 600.0).to_int_clamped()
  expect glow_at(tab, 76, level) < 60
  tab.click("Straighten")
  test_tabs.wait(1s)
  expect glow_at(tab, 76, level) > 150
}

test "Undo goes back through both runs, to the run that each change was on" {
  set_time_limit(120s)
  tab = open_tab("/")
  click_gel(tab, 132, 70)
  var past: List<(Text, List<Text>)> = [(saved(tab), [])]
  rerun_plants(tab, ["WN122"])
  past.push((saved(tab), ["Rerun"]))
  drag_gel(tab, (110, 200), (150, 200))
  past.push((saved(tab), ["First run"]))
  tab.click("First run")
  click_gel(tab, 188, 70)
  past.push((saved(tab), ["First run"]))
  start_over(tab)
  expect open_run(tab) == [] and lane_names(tab) == []
  for step in reverse past {
    tab.click("Undo")
    expect (saved(tab), open_run(tab)) == step
  }

  for step in past[1..] {
    tab.click("Redo")
    expect saved(tab) == step.0
  }
}

test "a gel opens at its first run, even from another gel's rerun" {
  set_time_limit(120s)
  tab = open_tab("/")
  rerun_plants(tab, ["WN122"])
  run_gel(tab, 2)
  expect open_run(tab) == []
  rerun_plants(tab, ["FA299"])
  run_gel(tab, 1)
  expect open_run(tab) == ["First run"]
}

test "a rerun that another tab makes isn't replaced, and one that it removes is closed" {
  set_time_limit(120s)
  (tab, other) = (open_tab("/"), open_tab("/"))
  tab.click("Rerun plants")
  rerun_plants(other, ["WN122"])
  expect tab.count(css("dialog")) == 0
  tab.click("Rerun")
  other.click("Outline all")
  expect open_run(tab) == ["Rerun"] and lane_numbers(tab).join(" ") == "R1 R2 R7 R14 R20"
  driving.begin_drag(tab, (132, 200), (140, 200))
  other.click("Remove rerun")
  other.click("Remove the rerun")
  tab.pointer_up()
  expect open_run(tab) == [] and lane_names(tab) == [] and not saved(tab).contains("rerun")
}

// Start over: what it asks, what it clears, and undoing it.
import test_tabs { css, open_tab }
import ./driving { click_gel, lane_names, open_scored, rerun_plants, run_gel, start_over }

with test_tabs

test "starting over clears the gel, and can be undone" {
  tab = open_tab("/")
  expect tab.is_disabled("Start over")
  tab.click("Outline all")
  start_over(tab)
  click_gel(tab, 132, 70)
  expect lane_names(tab) == ["WN122"]
  tab.click("Undo")
  tab.click("Undo")
  expect lane_names(tab).size == 20
}

test "Start over asks first, naming the gel, and clears only that one" {
  set_time_limit(120s)
  tab = open_scored()
  run_gel(tab, 2)
  click_gel(tab, 76, 70)
  run_gel(tab, 1)
  tab.click("Start over")
  expect tab.count(css(".mark")) == 174
  expect tab.has_text(css("dialog"), "Start over on gel 1, typical run?")
  tab.click("Cancel")
  tab.reload()
  expect tab.count(css(".mark")) == 174
  start_over(tab)
  expect lane_names(tab) == []
  tab.click("Undo")
  expect tab.count(css(".mark")) == 174
  run_gel(tab, 2)
  expect lane_names(tab) == ["Ladder"]
}

test "Start over says that it removes the rerun, just when there is one" {
  set_time_limit(120s)
  tab = open_tab("/")
  rerun_plants(tab, ["WN122"])
  tab.click("Start over")
  expect tab.has_text(css("dialog"), "and removes its rerun too.")
  tab.click("Clear this gel")
  click_gel(tab, 132, 70)
  tab.click("Start over")
  expect tab.has_text(css("dialog"), "This clears its lanes, marks and notes. Undo")
}

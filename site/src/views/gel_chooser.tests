import test_tabs { BrowserTab, css, open_blank_tab, open_tab }
import ../driving { click_gel, glow_at, lane_names, open_scored, run_gel, start_over }

with test_tabs

fn subject(tab: BrowserTab) -> List<Text> { tab.texts(css(".subject span")) }

test "each gel keeps its own scoring, and Undo doesn't reach from one into another" {
  tab = open_tab("/")
  click_gel(tab, 132, 70)
  tab.click("Another gel")
  expect tab.value(css("dialog [inputmode]")) == "2" and tab.is_checked("Typical")
  tab.click("Rough")
  tab.click("Run this gel")
  expect subject(tab) == ["Franklin tree · gel 2, rough run"]
  expect lane_names(tab) == [] and tab.is_disabled("Undo") and glow_at(tab, 76, 248) < 100
  tab.reload()
  expect subject(tab) == ["Franklin tree · gel 2, rough run"]
  tab.click("Another gel")
  expect tab.is_checked("Rough")
  tab.click("Gel 1, typical")
  expect lane_names(tab) == ["WN122"] and glow_at(tab, 76, 248) > 150
}

test "a blank or impossible number opens nothing, and nor does Cancel" {
  tab = open_tab("/")
  tab.click("Another gel")
  for typed in ["", "0", "10000", "two"] {
    tab.type(css("dialog [inputmode]"), typed)
    tab.click("Run this gel")
  }

  tab.click("Cancel")
  expect subject(tab) == ["Wollemi pine · gel 1, typical run"]
}

test "starting over clears the gel, and can be undone" {
  tab = open_tab("/")
  expect tab.is_disabled("Start over")
  tab.click("Outline all")
  start_over(tab)
  click_gel(tab, 132, 70)
  expect lane_names(tab) == ["WN122"]
  tab.click("Undo")
  tab.click("Undo")
  expect lane_names(tab).size == 20
}

test "Start over asks first, naming the gel, and clears only that one" {
  set_time_limit(120s)
  tab = open_scored()
  run_gel(tab, 2)
  click_gel(tab, 76, 70)
  run_gel(tab, 1)
  tab.click("Start over")
  expect tab.count(css(".mark")) == 174
  expect tab.has_text(css("dialog"), "Start over on gel 1, typical run?")
  tab.click("Cancel")
  tab.reload()
  expect tab.count(css(".mark")) == 174
  start_over(tab)
  expect lane_names(tab) == []
  tab.click("Undo")
  expect tab.count(css(".mark")) == 174
  run_gel(tab, 2)
  expect lane_names(tab) == ["Ladder"]
}

test "saved lanes that overlap aren't loaded, and the page says so" {
  tab = open_blank_tab()
  lanes = `[{"outline":{"left":50,"right":100}},{"outline":{"left":90,"right":140}}]`
  sheet = `{"id":{"number":1,"quality":"typical"},"scoring":{"lanes":` + lanes + "}}"
  tab.store(:local, "gel-notebook", `{"sheets":[` + sheet + "]}")
  tab.visit("/")
  expect lane_names(tab) == [] and tab.has_text(css(".alert"), "couldn't be read")
}

test "scoring goes on when the browser's storage is full" {
  tab = open_tab("/")
  tab.set_storage_full(true)
  click_gel(tab, 76, 70)
  click_gel(tab, 132, 70)
  expect lane_names(tab) == ["Ladder", "WN122"] and tab.has_text(css(".alert"), "isn't being saved")
}

test "two runs of one number keep their own scorings, and a started number isn't offered as new" {
  tab = open_tab("/")
  click_gel(tab, 132, 70)
  for number in [2, 1] {
    run_gel(tab, number, quality: :rough)
    expect lane_names(tab) == []
    click_gel(tab, 76, 70)
  }

  tab.click("Another gel")
  expect tab.value(css("dialog [inputmode]")) == "3"
  tab.click("Gel 1, typical")
  expect lane_names(tab) == ["WN122"]
}

test "saved marks that are out of order aren't loaded, since a ladder's would get the wrong sizes" {
  tab = open_blank_tab()
  lanes = `[{"outline":{"left":50,"right":100},"marks":[{"depth":300},{"depth":200}]}]`
  sheet = `{"id":{"number":1,"quality":"typical"},"scoring":{"lanes":` + lanes + "}}"
  tab.store(:local, "gel-notebook", `{"sheets":[` + sheet + "]}")
  tab.visit("/")
  expect lane_names(tab) == [] and tab.has_text(css(".alert"), "couldn't be read")
}

test "after the last number, a started one isn't offered as new" {
  tab = open_tab("/")
  click_gel(tab, 132, 70)
  run_gel(tab, 9999)
  tab.click("Another gel")
  expect tab.value(css("dialog [inputmode]")) == "2"
}

import test_tabs { BrowserTab, css, open_tab }
import ../driving { click_gel, glow_at, lane_names, run_gel }

with test_tabs

fn subject(tab: BrowserTab) -> List<Text> { tab.texts(css(".subject span")) }

test "each gel keeps its own scoring, and Undo doesn't reach from one into another" {
  tab = open_tab("/")
  click_gel(tab, 132, 70)
  tab.click("Another gel")
  expect tab.value(css("dialog [inputmode]")) == "2" and tab.is_checked("Typical")
  tab.click("Rough")
  tab.click("Run this gel")
  expect subject(tab) == ["Franklin tree · gel 2, rough run"]
  expect lane_names(tab) == [] and tab.is_disabled("Undo") and glow_at(tab, 76, 248) < 100
  tab.reload()
  expect subject(tab) == ["Franklin tree · gel 2, rough run"]
  tab.click("Another gel")
  expect tab.is_checked("Rough")
  tab.click("Gel 1, typical")
  expect lane_names(tab) == ["WN122"] and glow_at(tab, 76, 248) > 150
}

test "a blank or impossible number opens nothing, and nor does Cancel" {
  tab = open_tab("/")
  tab.click("Another gel")
  for typed in ["", "0", "10000", "two"] {
    tab.type(css("dialog [inputmode]"), typed)
    tab.click("Run this gel")
  }

  tab.click("Cancel")
  expect subject(tab) == ["Wollemi pine · gel 1, typical run"]
}

test "two runs of one number keep their own scorings, and a started number isn't offered as new" {
  tab = open_tab("/")
  click_gel(tab, 132, 70)
  for number in [2, 1] {
    run_gel(tab, number, quality: :rough)
    expect lane_names(tab) == []
    click_gel(tab, 76, 70)
  }

  tab.click("Another gel")
  expect tab.value(css("dialog [inputmode]")) == "3"
  tab.click("Gel 1, typical")
  expect lane_names(tab) == ["WN122"]
}

test "after the last number, a started one isn't offered as new" {
  tab = open_tab("/")
  click_gel(tab, 132, 70)
  run_gel(tab, 9999)
  tab.click("Another gel")
  expect tab.value(css("dialog [inputmode]")) == "2"
}

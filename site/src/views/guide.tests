import test_tabs { BrowserTab, css, open_tab }
import ../driving {
  click_gel, fail_lane, headline, lane_warning, open_scored, select_lane, statuses,
}

with test_tabs

fn current_step(tab: BrowserTab) -> List<Text> { tab.texts(css("[aria-current=step] strong")) }

test "the steps lead from an empty gel to a sized one" {
  tab = open_tab("/")
  expect statuses(tab) == ["0 of 20 wells", "0 marked", "None in use", "0 bands, 0 lanes"]
  expect current_step(tab) == ["Outline lanes"] and tab.is_disabled("Find bands")
  tab.click("Outline all")
  expect current_step(tab) == ["Mark bands"]
  tab.click("Find bands")
  expect current_step(tab) == ["Label references"]
  tab.click("Label ladders")
  expect current_step(tab) == ["Review doubts"]

  // These were counted in the photograph.
  expect statuses(tab)
    == ["20 of 20 wells", "174 marked", "4 in use, 100–1500 bp", "10 bands, 1 lane"]
  expect tab.count(css(".mark")) == 174 and tab.count(css(".mark.uncertain")) == 10
  tab.click("Undo")
  expect statuses(tab)[2] == "None in use"
}

test "Next doubt visits each faint band and doubtful lane, and goes round" {
  tab = open_scored()
  var visited = List<Text>()
  for _ in 0..12 {
    tab.click("Next doubt")
    visited.extend(tab.texts(css(".lane.selected .lane-number")))
  }

  expect visited == ["2", "5", "5", "6", "9", "11", "11", "13", "13", "15", "19", "2"]
}

test "settling a doubt takes it off the list" {
  tab = open_scored()
  select_lane(tab, 19)
  expect tab.has_text(css("aside .alert"), "far fewer bands than usual")
  expect tab.count(css(".lane.selected .concern")) == 1
  tab.click("This lane failed")
  expect tab.count(css("aside .alert, .concern")) == 0
  tab.click("Next doubt")
  tab.click("Certain")
  expect statuses(tab)[3] == "9 bands, 0 lanes"
}

test "labeling references isn't done while none of them can be used" {
  tab = open_scored()
  for number in [1, 7, 14, 20] { fail_lane(tab, number) }
  expect current_step(tab) == ["Label references"] and tab.is_visible("No results yet")
}

test "a failed lane's faint bands are no longer doubts" {
  tab = open_scored()
  fail_lane(tab, 5)
  expect statuses(tab)[3] == "8 bands, 1 lane"
}

// WN316, in the ninth lane, has a faint band at the depth 319, which its duplicate has too.
test "a lane that's marked by hand, all but its faint band, is a doubt until that's marked" {
  set_time_limit(120s)
  tab = open_tab("/")
  tab.click("Outline all")
  for depth in [223, 245, 292, 343, 368, 502, 524] { click_gel(tab, 524, depth) }
  for button in ["Find bands", "Label ladders"] { tab.click(button) }
  expect headline(tab) == ["1 possible duplicate"]
  expect tab.texts(lane_warning()) == ["Before you rely on these results, check lane 9, lane 19."]
  tab.click("Find in this lane")
  expect headline(tab) == ["2 possible duplicates"]
  expect tab.texts(lane_warning()) == ["Before you rely on these results, check lane 19."]
}

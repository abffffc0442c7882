import test_tabs { css, open_tab }
import ../driving {
  click_gel, headline, lane_alerts, lane_link, lane_warning, open_saved, open_scored, pair_rows,
  score,
}
import ../rules/examples { small_scoring }

with test_tabs

test "the pairs are listed by their evidence, and a failed lane's only on request" {
  tab = open_saved(small_scoring())
  expect pair_rows(tab) == [
    "Ash and Birch Identical 2 0",
    "Ash and Cedar Match with gaps 1 1",
    "Birch and Cedar Match with gaps 1 1",
  ]
  expect headline(tab) == ["3 possible duplicates"]
  tab.click("Show 4 pairs with too little data to compare")
  expect pair_rows(tab).size == 7 and pair_rows(tab)[6] == "Lane 5 and Elm Too little data 0 3"
}

test "confirming a faint band turns a match with gaps into an identical pair" {
  tab = open_scored()
  expect pair_rows(tab).has("WN316 and WN365 Match with gaps 7 1")
  click_gel(tab, 524, 319)
  tab.click("Certain")
  expect pair_rows(tab).has("WN316 and WN365 Identical 8 0")
}

// It's WN275, in the eighth well, that's a duplicate of WN422.
test "an outline that's dragged to another well doesn't quietly name the wrong duplicate" {
  tab = open_tab("/")
  click_gel(tab, 132, 70)
  driving.drag_gel(tab, (132, 300), (468, 300))
  score(tab)
  expect tab.texts(lane_warning()) == ["Before you rely on these results, check lane 8, lane 19."]
  tab.click(lane_link("lane 8"))
  expect lane_alerts(tab)
    == ["The loading sheet has WN275 here, but this lane has another well's name."]
  tab.type("Name", "WN275")
  expect pair_rows(tab)[0] == "WN275 and WN422 Identical 7 0"
    and tab.count(css("aside .alert")) == 0
}

import json
import test_tabs { BrowserTab, css }
import ../driving { click_gel, lane_names, old_notebook, old_sheet, open_old, run_gel }
import ../rules/examples { lane_at, scoring_of }

with test_tabs

const overlapping =
  `{"lanes":[{"outline":{"left":50,"right":100}},{"outline":{"left":90,"right":140}}]}`

// A scoring of one lane, with two marks.
fn one_lane(name: Str) -> Text {
  json.encode(scoring_of([lane_at(132, [300, 400], name: name)]))
}

fn notices(tab: BrowserTab) -> List<Text> { tab.texts(css("main > .alert")) }

// The lanes' names and the number of marks on a gel, and whether it's said to be unreadable.
fn state_of(tab: BrowserTab, number: Int) -> (Text, Int, Bool) {
  run_gel(tab, number)
  has_notice = notices(tab).any(notice => notice.contains("couldn't be read"))
  (lane_names(tab).join(" "), tab.count(css(".mark")), has_notice)
}

test "with one gel's scoring damaged, the others open and save, and it starts blank" {
  set_time_limit(120s)
  tab = open_old(old_notebook([
    old_sheet(1, one_lane("One")),
    old_sheet(2, overlapping),
    old_sheet(3, one_lane("Three")),
  ]))
  expect lane_names(tab) == ["One"] and notices(tab) == []
  click_gel(tab, 76, 70)
  tab.reload()
  expect [1, 3, 2].map(number => state_of(tab, number))
    == [("Ladder One", 2, false), ("Three", 2, false), ("", 0, true)]
  click_gel(tab, 76, 70)
  tab.reload()
  expect [2, 1, 3].map(number => state_of(tab, number))
    == [("Ladder", 0, false), ("Ladder One", 2, false), ("Three", 2, false)]
}

// Dragging a mark near its band, from end to end.
import test_tabs { BrowserTab, css }
import ./driving {
  band_summary, click_gel, drag_gel, files, lane_alerts, lane_warning, number_in, open_rerun,
  open_scored, pairs_called, select_lane, sentences,
}
import ./rules/frame { well_middle }

with test_tabs

fn selected_depth(tab: BrowserTab) -> Int {
  number_in(tab, ".trace .selected", "x1").to_int() else panic("it's a number")
}

// Selects the mark of this size in a lane, and returns its depth.
fn depth_of(tab: BrowserTab, number: Int, size: Str) -> Int {
  select_lane(tab, number)
  tab.click(size)
  selected_depth(tab)
}

fn drag_mark(tab: BrowserTab, number: Int, from: Int, to: Int) {
  drag_gel(tab, (well_middle(number), from), (well_middle(number), to))
}

test "a mark that's let go near its band lands on it, and one that's let go farther off stays" {
  set_time_limit(180s)
  tab = open_scored(number: 30, quality: :tidy)
  tab.resize(1280, 900)
  before = files(tab)
  tab.click("FA163 at 1010 bp: present")
  band = selected_depth(tab)
  drag_mark(tab, 5, band, band + 5)
  expect sentences(tab) == ["Only FA216 has the 175 bp band."] and selected_depth(tab) == band
  rung = depth_of(tab, 7, "400")
  drag_mark(tab, 7, rung, rung + 6)
  expect selected_depth(tab) == rung and files(tab) == before
  expect pairs_called(tab, "Identical").size == 3

  drag_mark(tab, 5, band, band + 9)
  expect selected_depth(tab) == band + 9 and tab.texts(css("aside h3")) == ["949 bp"]
  expect tab.is_visible("Before you rely on these results, check lane 5.")
  drag_mark(tab, 5, band + 9, band + 3)
  expect selected_depth(tab) == band and tab.count(css("#results .alert")) == 0
}

test "a click leaves a nudged mark off its band, and a drag lands it with its doubt and its note" {
  set_time_limit(120s)
  tab = open_scored(number: 30, quality: :tidy)
  tab.click("FA163 at 1010 bp: present")
  band = selected_depth(tab)
  for key in ["u", "shift+j", "shift+j"] { tab.press(key) }
  tab.type("Note", "faint")
  click_gel(tab, well_middle(5), band + 2)
  expect selected_depth(tab) == band + 2
  drag_mark(tab, 5, band + 2, band - 5)
  expect selected_depth(tab) == band and tab.value("Note") == "faint"
  expect tab.count(css(".mark.selected.uncertain")) == 1
  tab.click("Undo")
  expect selected_depth(tab) == band + 2
}

test "on a rerun, a mark lands on the rerun's own band" {
  set_time_limit(180s)
  tab = open_rerun(["WN511"])
  select_lane(tab, 2)
  tab.press("j")
  expect band_summary(tab)[0] == "1000 bp"
  band = selected_depth(tab)
  drag_mark(tab, 2, band, band + 5)
  expect selected_depth(tab) == band and tab.count(css("#results .alert")) == 0

  drag_mark(tab, 2, band, band + 9)
  expect selected_depth(tab) == band + 9 and band_summary(tab)[0] == "946 bp"
  expect tab.is_visible("16 plants in 16 size groups, named by their sizes in base pairs.")
  expect tab.texts(lane_warning()) == ["Before you rely on these results, check lane R2."]
  expect lane_alerts(tab) == [
    "The photograph shows 1 band with no mark. An unmarked band counts as absent, so if in doubt, mark it as uncertain.",
  ]
}

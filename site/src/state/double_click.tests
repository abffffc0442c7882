// The second half of a double click, in a window of 1280 by 900 pixels.
import test_tabs { BrowserTab, css, wait }
import ../driving { open_scored_gel, pairs_called, point_at }

with test_tabs

fn open_tidy(number: Int) -> BrowserTab {
  tab = open_scored_gel(number, :tidy)
  tab.resize(1280, 900)
  tab
}

fn scroll_to_foot(tab: BrowserTab) { tab.scroll_by(css(".legend"), 0.0, 5000.0) }

// Clicks wherever the pointer is, whatever is now there.
fn click_here(tab: BrowserTab) {
  tab.pointer_down()
  tab.pointer_up()
}

fn click_twice(tab: BrowserTab, target: Str) {
  tab.hover(target)
  click_here(tab)
  wait(150ms)
  click_here(tab)
}

fn marks(tab: BrowserTab) -> Int { tab.count(css(".mark")) }

test "a double click on a name only shows its lane, and a click a second later acts as usual" {
  set_time_limit(120s)
  tab = open_tidy(6)
  scroll_to_foot(tab)
  click_twice(tab, css("#presence button", text: "RR183"))
  expect marks(tab) == 164 and pairs_called(tab, "Match with gaps").has("RR175 and RR288")
  expect tab.texts(css(".lane.selected .lane-name")) == ["RR183"]
  expect tab.bounding_box(css("#bench")).y > -1.0
  wait(1s)
  click_here(tab)
  expect marks(tab) == 165
}

const fifteen_groups = "16 plants in 15 size groups, named by their sizes in base pairs."

test "a double click on a cell only shows its band" {
  set_time_limit(120s)
  tab = open_tidy(30)
  scroll_to_foot(tab)
  click_twice(tab, "FA149 at 1010 bp: present")
  expect marks(tab) == 158 and tab.is_visible(fifteen_groups)
  expect tab.texts(css(".lane.selected .lane-name")) == ["FA149"]
  expect tab.is_visible("Counts as present in the 1010 bp group.")
  expect tab.bounding_box(css("#bench")).y > -1.0
}

test "a double click on Cancel only closes its dialog, and one on the gel still marks a band" {
  set_time_limit(120s)
  tab = open_tidy(30)
  tab.click("Another gel")
  click_twice(tab, "Cancel")
  expect tab.count(css("dialog")) == 0 and marks(tab) == 158 and tab.is_visible(fifteen_groups)

  tab.click("FA149 at 1010 bp: present")
  place = tab.attribute(css(".mark.selected"), "transform") else panic("it's selected")
  tab.click("Remove band")
  [x, y] = place[10..place.size - 1].words().list().filter_map(word => word.to_int())
    else panic("it's a translation")
  point_at(tab, x + 24, y)
  click_here(tab)
  wait(150ms)
  click_here(tab)
  expect marks(tab) == 158 and tab.attribute(css(".mark.selected"), "transform") == place
}

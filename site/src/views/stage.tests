import test_tabs { BrowserTab, css, open_tab, wait }
import ../driving {
  begin_drag, click_gel, drag_gel, exported, lane_names, lane_numbers, number_in, point_at,
  select_lane, selected_mark,
}

with test_tabs

fn selected_edges(tab: BrowserTab) -> (F64, F64) {
  left = number_in(tab, ".lane.selected .outline", "x")
  (left, left + number_in(tab, ".lane.selected .outline", "width"))
}

test "a drag outlines a lane in either direction, and it's named from the loading sheet" {
  tab = open_tab("/")
  drag_gel(tab, (155, 300), (110, 320))
  expect selected_edges(tab) == (110.0, 155.0)
  drag_gel(tab, (55, 300), (140, 300))
  expect selected_edges(tab) == (55.0, 110.0)
  expect lane_names(tab) == ["Ladder", "WN122"]
}

test "a click outlines the well there, and a second click only selects it" {
  tab = open_tab("/")
  click_gel(tab, 140, 70)
  click_gel(tab, 140, 70)
  expect selected_edges(tab) == (108.0, 156.0) and tab.count(css(".lane")) == 1
  tab.click("Undo")
  expect tab.count(css(".lane")) == 0 and tab.is_disabled("Undo")
}

test "a lane is moved by its middle and resized by its edges, with a step to undo for each" {
  tab = open_tab("/")
  click_gel(tab, 132, 70)
  drag_gel(tab, (132, 300), (152, 300))
  drag_gel(tab, (174, 300), (204, 300))
  expect selected_edges(tab) == (128.0, 206.0)
  tab.click("Undo")
  expect selected_edges(tab) == (128.0, 176.0)
  tab.click("Redo")
  expect selected_edges(tab) == (128.0, 206.0)
}

test "Escape or an interrupted touch leaves nothing of a drag" {
  tab = open_tab("/")
  begin_drag(tab, (110, 300), (155, 300))
  expect tab.count(css(".lane")) == 1
  tab.press("escape")
  tab.pointer_up()
  tab.finger_down(css("#overlay"), 110.0, 300.0)
  tab.finger_move(css("#overlay"), 155.0, 300.0)
  expect tab.count(css(".lane")) == 1
  tab.cancel_touch()
  expect tab.count(css(".lane")) == 0 and tab.is_disabled("Undo")
}

test "panning changes nothing" {
  tab = open_tab("/")
  tab.click("Pan")
  drag_gel(tab, (110, 300), (155, 300))
  expect tab.count(css(".lane")) == 0
}

// The second well's lane has bands at the depths 235 and 280, and a faint one at 500.
fn ready_to_mark() -> BrowserTab {
  tab = open_tab("/")
  click_gel(tab, 132, 70)
  tab.click("Bands")
  tab
}

test "a click marks the band that was meant, however often it's clicked" {
  tab = ready_to_mark()
  click_gel(tab, 132, 240)
  click_gel(tab, 132, 231)
  expect selected_mark(tab) == "translate(108 235)" and tab.count(css(".mark")) == 1
  expect tab.count(css(".mark.uncertain")) == 0
}

test "a faint band starts out uncertain" {
  tab = ready_to_mark()
  click_gel(tab, 132, 502)
  expect tab.count(css(".mark.uncertain")) == 1
}

test "a click outside the lanes, or above a well, marks nothing" {
  tab = ready_to_mark()
  click_gel(tab, 244, 240)
  expect tab.count(css(".lane.selected")) == 0
  expect tab.is_visible("Outline this lane with the Lanes tool before you mark its bands.")
  click_gel(tab, 132, 24)
  expect tab.count(css(".lane.selected")) == 1 and tab.count(css(".mark")) == 0
}

test "a mark is dragged as far as its neighbor, and Undo puts it back" {
  tab = ready_to_mark()
  click_gel(tab, 132, 150)
  click_gel(tab, 132, 180)
  drag_gel(tab, (132, 152), (300, 162))
  expect selected_mark(tab) == "translate(108 160)"
  drag_gel(tab, (132, 160), (132, 400))
  expect selected_mark(tab) == "translate(108 179)"
  tab.click("Undo")
  expect selected_mark(tab) == "translate(108 160)"
}

test "a band is marked in the right place while the gel is zoomed in" {
  tab = open_tab("/")
  click_gel(tab, 580, 70)
  tab.click("Bands")
  tab.click("Zoom in")
  wait(1s)
  click_gel(tab, 580, 450)
  expect selected_mark(tab) == "translate(556 450)"
}

test "a double click marks one band, and only the Pan tool moves the picture" {
  tab = ready_to_mark()
  start = tab.bounding_box(css("#overlay"))
  point_at(tab, 132, 235)
  tab.double_click(css("#overlay"))
  wait(1s)
  expect tab.count(css(".mark")) == 1 and tab.bounding_box(css("#overlay")) == start

  tab.click("Zoom in")
  wait(1s)
  zoomed = tab.bounding_box(css("#overlay"))
  drag_gel(tab, (550, 370), (650, 370))
  expect tab.bounding_box(css("#overlay")) == zoomed
  tab.click("Pan")
  drag_gel(tab, (550, 370), (650, 370))
  expect tab.bounding_box(css("#overlay")).x > zoomed.x + 100.0
}

test "a second finger cancels what the first began" {
  tab = ready_to_mark()
  tab.finger_down(css("#overlay"), 132.0, 235.0)
  tab.finger_down(css("#overlay"), 132.0, 400.0, finger: 2)
  tab.finger_up()
  tab.finger_up(finger: 2)
  expect tab.count(css(".mark")) == 0
}

test "a hand that shakes during a click doesn't move the mark" {
  tab = ready_to_mark()
  click_gel(tab, 132, 235)
  before = selected_mark(tab)
  drag_gel(tab, (132, 235), (132, 237))
  expect before is not none and selected_mark(tab) == before
}

test "when wells are skipped, the lanes still have the loading sheet's numbers" {
  set_time_limit(120s)
  tab = open_tab("/")
  for x in [76, 412, 468, 692, 804, 1140] { click_gel(tab, x, 70) }
  for button in ["Find bands", "Label ladders"] { tab.click(button) }
  expect lane_numbers(tab) == ["1", "7", "8", "12", "14", "20"]
  expect exported(tab, "Export pairs").1[1..] == ["WN275|8|WN422|12|Identical|7|7|0||"]
  select_lane(tab, 8)
  tab.type("Name", "")
  expect tab.is_visible("Lane 8 and WN422")

  // The third and fourth wells are at 188 and 244.
  drag_gel(tab, (200, 300), (232, 300))
  expect selected_edges(tab) == (200.0, 232.0) and tab.texts(css("aside h2")) == ["Lane 3"]
}

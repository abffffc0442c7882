// What the second half of a double click does.
import test_tabs { BrowserTab, css, wait }
import ../driving { open_saved, open_scored, pairs_called, point_at, selected_mark }
import ../gel/examples { assisted, gel_one }
import ../rules/frame

with test_tabs

// A scored tidy gel, in a window that's too short to show both the gel and the table.
fn open_on_laptop(number: Int) -> BrowserTab {
  tab = open_scored(number: number, quality: :tidy)
  tab.resize(1280, 900)
  tab
}

fn scroll_to_foot(tab: BrowserTab) { tab.scroll_by(css(".legend"), 0.0, 5000.0) }

// Clicks wherever the pointer is, whatever is now there.
fn click_here(tab: BrowserTab) {
  tab.pointer_down()
  tab.pointer_up()
}

fn click_twice(tab: BrowserTab, target: Str) {
  tab.hover(target)
  click_here(tab)
  wait(150ms)
  click_here(tab)
}

fn marks(tab: BrowserTab) -> Int { tab.count(css(".mark")) }

test "a double click on a name only shows its lane, and a click a second later acts as usual" {
  set_time_limit(120s)
  tab = open_on_laptop(6)
  scroll_to_foot(tab)
  click_twice(tab, css("#presence button", text: "RR183"))
  expect marks(tab) == 164 and pairs_called(tab, "Match with gaps").has("RR175 and RR288")
  expect tab.texts(css(".lane.selected .lane-name")) == ["RR183"]
  expect tab.bounding_box(css("#bench")).y > -1.0
  wait(1s)
  click_here(tab)
  expect marks(tab) == 165
}

const fifteen_groups = "16 plants in 15 size groups, named by their sizes in base pairs."

test "a double click on a cell only shows its band" {
  set_time_limit(120s)
  tab = open_on_laptop(30)
  scroll_to_foot(tab)
  click_twice(tab, "FA149 at 1010 bp: present")
  expect marks(tab) == 158 and tab.is_visible(fifteen_groups)
  expect tab.texts(css(".lane.selected .lane-name")) == ["FA149"]
  expect tab.is_visible("Counts as present in the 1010 bp group.")
  expect tab.bounding_box(css("#bench")).y > -1.0
}

test "a double click on Cancel only closes its dialog, and one on the gel still marks a band" {
  set_time_limit(120s)
  tab = open_on_laptop(30)
  tab.click("Another gel")
  click_twice(tab, "Cancel")
  expect tab.count(css("dialog")) == 0 and marks(tab) == 158 and tab.is_visible(fifteen_groups)

  tab.click("FA149 at 1010 bp: present")
  place = selected_mark(tab) else panic("it's selected")
  tab.click("Remove band")
  [x, y] = place[10..place.size - 1].words().list().filter_map(word => word.to_int())
    else panic("it's a translation")
  point_at(tab, x + 24, y)
  click_here(tab)
  wait(150ms)
  click_here(tab)
  expect marks(tab) == 158 and selected_mark(tab) == place
}

// Each way that a click can bring something else under the pointer: by scrolling, by opening or
// closing a dialog, or by adding or removing a part of the page.
type Shift =
  | name
  | cell
  | warning_link
  | results_link
  | open_chooser
  | run_gel
  | click_outside
  | cancel_rerun
  | make_rerun
  | keep_work
  | start_over
  | close_shortcuts
  | remove_band
  | storage_notice

fn hover_in_dialog(tab: BrowserTab, opener: Str, button: Str) {
  tab.click(opener)
  wait(1s)
  tab.hover(button)
}

fn aim_at(tab: BrowserTab, shift: Shift) {
  if shift is :name | :cell { scroll_to_foot(tab) }
  match shift {
    :name => tab.hover(css("#presence button", text: "WN316"))
    :cell => tab.hover("WN275 at 230 bp: present")
    :warning_link => tab.hover(css("[aria-label=Duplicates] .alert button"))
    :results_link => tab.hover("2 possible duplicates")
    :open_chooser => tab.hover("Another gel")
    :run_gel => hover_in_dialog(tab, "Another gel", "Run this gel")
    :click_outside => {
      point_at(tab, 132, 600)
      tab.press("?")
    }
    :cancel_rerun => hover_in_dialog(tab, "Rerun plants", "Cancel")
    :make_rerun => hover_in_dialog(tab, "Rerun plants", "Make the rerun")
    :keep_work => hover_in_dialog(tab, "Start over", "Cancel")
    :start_over => hover_in_dialog(tab, "Start over", "Clear this gel")
    :close_shortcuts => {
      tab.press("?")
      tab.hover("Done")
    }
    :remove_band => {
      tab.click("WN275 at 230 bp: present")
      tab.hover("Remove band")
    }
    :storage_notice => {
      tab.set_storage_full(true)
      point_at(tab, 244, 600)
    }
  }

  wait(1s)
}

// All that a click could change.
fn state_of(tab: BrowserTab) -> List<Text> {
  [
    tab.screen(),
    tab.stored_keys(:local).filter_map(key => tab.stored(:local, key)).join(" "),
    "{tab.bounding_box(css("#bench")).y} {tab.downloads().size} {tab.count(css("dialog"))}",
  ]
}

test "whatever a click brings under the pointer, the rest of a double click does nothing" {
  set_time_limit(120s)
  shift = Shift.all[each(0..Shift.all.size)]
  tab = open_saved(assisted(gel_one))
  (width, height) = each((1280, 900), (700, 700))
  tab.resize(width, height)
  tab.click("Bands")
  aim_at(tab, shift)
  before = state_of(tab)
  click_here(tab)
  wait(400ms)
  once = state_of(tab)
  click_here(tab)
  expect once != before and state_of(tab) == once
}

// Leaves the pointer over the second lane, where a click has just closed a dialog.
fn after_closing(tab: BrowserTab) -> BrowserTab {
  tab.click("Bands")
  aim_at(tab, :click_outside)
  click_here(tab)
  tab
}

test "a click is dropped only at that spot, within half a second" {
  set_time_limit(120s)
  (gap, depth, added) = each((480ms, 600, 0), (520ms, 600, 1), (150ms, 606, 0), (150ms, 630, 1))
  tab = after_closing(open_saved(assisted(gel_one)))
  wait(gap)
  point_at(tab, 132, depth)
  click_here(tab)
  expect marks(tab) == 174 + added
}

test "a third click is dropped too, and a key still presses a button" {
  set_time_limit(120s)
  tab = after_closing(open_saved(assisted(gel_one)))
  for _ in 0..2 {
    wait(150ms)
    click_here(tab)
  }

  tab.press_in("Another gel", "enter")
  expect marks(tab) == 174 and tab.count(css("dialog")) == 1
}

test "the second half of a double tap is dropped" {
  set_time_limit(120s)
  tab = open_saved(assisted(gel_one))
  tab.click("Bands")
  tab.click("Another gel")
  wait(1s)
  (button, gel) = (tab.bounding_box("Cancel"), tab.bounding_box(css("#overlay")))
  tab.tap("Cancel")
  wait(150ms)
  scale = F64(frame.width) / gel.width
  (x, y) = (button.x + button.width / 2.0 - gel.x, button.y + button.height / 2.0 - gel.y)
  for added in [0, 1] {
    tab.finger_down(css("#overlay"), x * scale, (y + 15.0) * scale)
    tab.finger_up()
    expect marks(tab) == 174 + added
    wait(1s)
  }
}

test "quick clicks on a control that stays where it is all count" {
  set_time_limit(120s)
  tab = open_saved(assisted(gel_one))
  tab.click("WN122")
  wait(1s)
  click_twice(tab, "Next lane")
  expect tab.texts(css("aside h2")) == ["Lane 4"]
  click_twice(tab, "Plant")
  expect tab.texts(css("#presence tbody tr"))[0].starts_with("WN511 ")
}

import test_tabs { BrowserTab, css, open_tab, role }
import ../driving { begin_drag, click_gel, open_saved, selected_mark }
import ../rules/examples { small_scoring }

with test_tabs

fn selected(tab: BrowserTab) -> List<Text> { tab.texts(css("aside :is(h2, h3)")) }

fn press_all(tab: BrowserTab, keys: [Str]) {
  for key in keys { tab.press(key) }
}

test "a gel is reviewed from the keyboard" {
  tab = open_saved(small_scoring())
  press_all(tab, ["]", "]", "j", "j"])
  expect selected(tab) == ["Lane 2", "400 bp"]
  press_all(tab, ["u", "k", "shift+j", "shift+j", "shift+k"])
  expect tab.texts(css(".band")) == ["794", "400?"]
  press_all(tab, ["delete", "backspace"])
  expect tab.texts(css(".band")) == ["400?"]
  press_all(tab, ["ctrl+z", "[", "[", "f"])
  expect selected(tab) == ["Lane 6"] and not tab.is_checked("This lane failed")
  tab.press("escape")
  expect selected(tab) == ["Loading sheet"]
}

test "letters that are typed in a note aren't shortcuts" {
  tab = open_saved(small_scoring())
  tab.click("Ash at 400 bp: present")
  tab.type("Note", "fun")
  tab.press("backspace")
  expect tab.value("Note") == "fu" and tab.texts(css(".band")) == ["800", "400"]
}

test "a key during a drag only cancels it, and doesn't act on what was selected before" {
  tab = open_saved(small_scoring())
  tab.click("Ash at 400 bp: present")
  tab.press("b")
  begin_drag(tab, (188, 400), (188, 450))
  tab.press("delete")
  tab.pointer_up()
  expect tab.count(css(".mark")) == 16 and tab.is_disabled("Undo")
}

test "the shortcuts are listed" {
  tab = open_saved(small_scoring())
  tab.press("?")
  expect tab.has_text(role(:dialog), "Uncertain or certain")
  expect tab.bounding_box(css("dialog h2")).y > 0.0
  tab.click("Done")
  expect tab.count(role(:dialog)) == 0
}

test "U doubts a band and confirms it again" {
  tab = open_saved(small_scoring())
  tab.click("Ash at 400 bp: present")
  tab.press("u")
  expect tab.texts(css(".band")) == ["800", "400?"]
  tab.press("u")
  expect tab.texts(css(".band")) == ["800", "400"]
}

test "with nothing to act on, the keys change nothing" {
  blank = open_tab("/")
  press_all(blank, ["]", "[", "j", "n", "u", "f", "shift+j", "delete", "ctrl+z"])
  expect selected(blank) == ["Loading sheet"] and blank.is_disabled("Undo")
  click_gel(blank, 132, 70)
  press_all(blank, ["j", "k", "u", "shift+k", "delete"])
  expect selected(blank) == ["Lane 2"] and blank.count(css(".mark")) == 0
}

test "with no mouse, an outline is adjusted, and a band is marked where the page found none" {
  tab = open_tab("/")
  tab.press_in("Outline all", "enter")
  press_all(tab, ["]", "]", ".", "<", "<", "a", "shift+k"])
  expect tab.count(css(".mark.uncertain")) == 1
  expect selected_mark(tab) == "translate(109 407)"
  expect tab.attribute(css(".lane.selected .outline"), "width") == "46"
}

test "while Start over is asking, no shortcut acts, and Escape leaves all as it was" {
  set_time_limit(120s)
  tab = open_saved(small_scoring())
  press_all(tab, ["]", "]", "j", "j", "u"])
  before = (tab.screen(), tab.stored(:local, "gel-scoring/1/typical"))
  tab.click("Start over")
  for shortcut in Shortcut.all {
    if shortcut != :cancel { tab.press(shortcut.keys.replace("mod", "ctrl")) }
    expect tab.stored(:local, "gel-scoring/1/typical") == before.1
  }

  tab.press("escape")
  expect (tab.screen(), tab.stored(:local, "gel-scoring/1/typical")) == before
  expect selected(tab) == ["Lane 2", "400 bp"]
}

// The tolerance: its slider, its lowest setting, and saves that have a finer one.
import json
import test_tabs { BrowserTab, css, open_blank_tab }
import ./driving {
  headline, open_saved, open_scored, pairs_called, sentences, table_headings, table_rows,
}
import ./gel/examples as gels { assisted, gel_one }
import ./rules/examples { change_lane, small_scoring, with_rerun }
import ./state/first_release { old_notebook, old_scoring, old_sheet, open_old }

with test_tabs

test "a tighter tolerance splits a group, and Undo joins it again" {
  var scoring = small_scoring()
  change_lane(edit scoring, :first, 2, birch => birch.move_mark(0, 304))
  tab = open_saved(scoring)
  tab.type("Tolerance", "25")
  expect table_headings(tab) == "Plant Lane 800 778 400 200 Present Missing Unique"
  expect table_rows(tab)[1] == "Birch 3 0 1 1 0 2 0 0" and tab.is_visible("Group sizes within 2.5%")
  tab.click("Undo")
  expect table_headings(tab) == "Plant Lane 789 400 200 Present Missing Unique"
    and tab.value("Tolerance") == "30"
}

fn open_at_lowest(number: Int) -> BrowserTab {
  tab = open_scored(number: number, quality: :tidy)
  tab.press_in("Tolerance", "home")
  tab
}

test "at the slider's lowest setting, one band isn't unique to two plants" {
  set_time_limit(120s)
  tab = open_at_lowest(703)
  expect sentences(tab).all(sentence => not sentence.starts_with("Only "))
  expect tab.is_visible("16 plants in 15 size groups, named by their sizes in base pairs.")
  expect tab.is_visible("Group sizes within 2.5%")
}

test "at the slider's lowest setting, true duplicates are still identical" {
  set_time_limit(120s)
  (number, pair) = each((688, "FA320 and FA389"), (6400, "FA282 and FA510"))
  expect pairs_called(open_at_lowest(number), "Identical").has(pair)
}

test "a scoring that was saved with less opens at 2.5%, with its rerun and its notes" {
  set_time_limit(120s)
  (saved, opened) = each((15, 25), (20, 25), (25, 25), (40, 40))
  var scoring = with_rerun(small_scoring(), [2, 3, 4, 5, 6], small_scoring().lanes)
  tab = open_blank_tab()
  key = "gel-scoring/1/typical"
  text = json.fill(
    `{"stet_version":2,"lanes":?,"tolerance":?,"rerun":?}`,
    scoring.lanes,
    saved,
    scoring.rerun,
  )

  tab.store(:local, key, text)
  tab.visit("/")
  expect tab.value("Tolerance") == "{opened}" and tab.count(css("main > .alert")) == 0

  // A change saves all that was read.
  tab.type("Tolerance", "50")
  scoring.tolerance = 50
  expect tab.stored(:local, key) == json.encode(scoring)
}

test "a scoring that was saved at 0.5% opens at 2.5%, and the slider goes no lower" {
  set_time_limit(120s)
  scoring = assisted(gel_one)
  tab = open_old(old_notebook([old_sheet(1, old_scoring(scoring, 5))]))
  expect headline(tab) == ["2 possible duplicates"]
  expect tab.is_visible("Group sizes within 2.5%") and tab.count(css(".mark")) == 174
  tab.press_in("Tolerance", "left")
  expect tab.value("Tolerance") == "25" and tab.attribute("Tolerance", "min") == "25"
}

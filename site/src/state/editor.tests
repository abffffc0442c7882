// No claim says which lane or mark a control acts on. So these read back all that's saved, and
// expect each step to have changed just what it should.
import json { Json }
import test_tabs { BrowserTab, css, open_tab }
import ../driving { click_gel, drag_gel, fail_lane, open_saved, run_gel, select_lane, start_over }
import ../gel/gel { GelId }
import ../rules/examples { change_lane, change_run, small_scoring, with_rerun }
import ../rules/lane { Mark, Outline }
import ./gesture { Drag }

with test_tabs

data Recent is Json { changed: List<GelId> }

// The scoring of each gel that's been changed and isn't blank, with the latest first.
fn saved(tab: BrowserTab) -> List<Scoring> {
  recent = json.decode<Recent>(tab.stored(:local, "recent-gels") else panic("nothing is saved"))
  recent.changed
    .map(
      id => tab.stored(:local, "gel-scoring/{id.number}/{id.quality.name}") else panic("it's lost")
    )
    .map(text => json.decode<Scoring>(text))
    .filter(scoring => scoring != Scoring())
}

// Expects the latest step to have made just this change, and adds the result to `past`.
fn expect_change(tab: BrowserTab, edit past: List<Scoring>, change: fn(edit Scoring)) {
  var expected = copy past[past.size - 1]
  change(edit expected)
  expect expected != past[past.size - 1] and saved(tab) == [expected]
  past.push(expected)
}

fn expect_run_change(
  tab: BrowserTab,
  edit past: List<Scoring>,
  opened: Run,
  change: fn(edit RunScoring),
) {
  expect_change(tab, edit past, scoring => change_run(edit scoring, opened, change))
}

// The lane is on the first run.
fn expect_lane_change(tab: BrowserTab, edit past: List<Scoring>, at: Size, change: fn(edit Lane)) {
  expect_run_change(tab, edit past, :first, part => part.change_lane(at, change))
}

fn expect_undo_and_redo(tab: BrowserTab, past: [Scoring]) {
  for scoring in reverse past[..past.size - 1] {
    tab.click("Undo")
    expect saved(tab) == [scoring]
  }

  expect tab.is_disabled("Undo")
  for scoring in past[1..] {
    tab.click("Redo")
    expect saved(tab) == [scoring]
  }
}

// Cedar is the lane at position 3, and its second mark is uncertain and has a note.
test "each change to a mark is saved, touches nothing else, and is one step to undo" {
  set_time_limit(120s)
  tab = open_saved(small_scoring())
  var past: List<Scoring> = [small_scoring()]
  tab.click("Bands")
  drag_gel(tab, (244, 400), (244, 420))
  expect_lane_change(tab, edit past, 3, it => it.move_mark(1, 420))
  tab.click("Move up")
  expect_lane_change(tab, edit past, 3, it => it.move_mark(1, 419))
  tab.type("Note", "rerun")
  expect_lane_change(tab, edit past, 3, it => it.annotate(1, "rerun"))
  click_gel(tab, 244, 110)
  expect_lane_change(tab, edit past, 3, it => it.add_mark(Mark { depth: 110, is_uncertain: true }))
  tab.click("Certain")
  expect_lane_change(tab, edit past, 3, it => it.set_uncertain(0, false))
  tab.click("Uncertain")
  expect_lane_change(tab, edit past, 3, it => it.set_uncertain(0, true))
  click_gel(tab, 244, 300)
  tab.type("Note", "bright")
  expect_lane_change(tab, edit past, 3, it => it.annotate(1, "bright"))
  tab.click("Remove band")
  expect_lane_change(tab, edit past, 3, it => it.remove_mark(1))
  expect_undo_and_redo(tab, past)
}

// Elm is the lane at position 5, and it failed.
test "each change to a lane is saved, touches nothing else, and is one step to undo" {
  set_time_limit(120s)
  tab = open_saved(small_scoring())
  var past: List<Scoring> = [small_scoring()]
  drag_gel(tab, (347, 200), (337, 200))
  expect_lane_change(tab, edit past, 5, it => it.outline = Outline { left: 336, right: 366 })
  tab.type("Name", "Old elm")
  expect_lane_change(tab, edit past, 5, it => it.name = "Old elm")
  tab.type("Contains", "PCR marker")
  expect_lane_change(tab, edit past, 5, it => it.role = :reference(:pcr_marker))
  tab.type("Tolerance", "50")
  expect_change(tab, edit past, it => it.tolerance = 50)
  fail_lane(tab, 4)
  expect_lane_change(tab, edit past, 3, it => it.is_failed = true)
  tab.click("Previous lane")
  tab.click("Remove lane")
  expect_run_change(tab, edit past, :first, it => it.remove_lane(2))
  expect_undo_and_redo(tab, past)
}

test "a drag that another tab overtakes is dropped, and doesn't undo that tab's doubt" {
  tab = open_saved(small_scoring())
  var past: List<Scoring> = [small_scoring()]
  other = open_tab("/")
  tab.click("Bands")
  driving.begin_drag(tab, (188, 400), (188, 430))
  other.click("Ash at 400 bp: present")
  other.click("Uncertain")
  driving.point_at(tab, 188, 450)
  tab.pointer_up()
  expect_lane_change(tab, edit past, 1, it => it.set_uncertain(1, true))
  expect tab.is_visible("Ash at 400 bp: missing, because the band is uncertain")
}

test "two tabs that score different gels each keep to their own" {
  tab = open_saved(small_scoring())
  other = open_tab("/")
  other.click("Another gel")
  other.click("Run this gel")
  other.click("Outline all")
  second = saved(other)[0]
  fail_lane(tab, 4)

  var first = small_scoring()
  change_lane(edit first, :first, 3, it => it.is_failed = true)
  expect second.lanes.size == 20 and saved(other) == [first, second]
}

test "Start over can still be undone after another tab has opened another gel" {
  tab = open_saved(small_scoring())
  start_over(tab)
  other = open_tab("/")
  other.click("Another gel")
  other.click("Run this gel")
  expect tab.is_enabled("Undo")
  tab.click("Undo")
  expect saved(tab) == [small_scoring()]
}

type Errand = reopen_here | open_there | score_there | clear_there | score_this_gel_there

test "Undo and the selection are dropped just when something else has changed this gel's scoring" {
  set_time_limit(120s)
  tab = open_saved(small_scoring())
  other = open_tab("/")
  select_lane(tab, 4)
  for errand in Errand.all {
    tab.click("This lane failed")
    mine = saved(tab)[0]
    match errand {
      :reopen_here => run_gel(tab, 1)
      :open_there => run_gel(other, 2)
      :score_there => other.click("Outline all")
      :clear_there => start_over(other)
      :score_this_gel_there => {
        run_gel(other, 1)
        other.click("Outline all")
      }
    }

    is_untouched = saved(tab).has(mine)
    expect is_untouched == (errand != :score_this_gel_there)
    expect tab.is_enabled("Undo") == is_untouched
    expect (tab.count(css(".lane.selected")) == 1) == is_untouched
  }
}

// This has a row for each kind of drag, so a new kind won't compile until it has keys too. They
// start from `small_scoring`, where Ash's outline is from 122 to 142, and its last mark is at 400.
fn both_ways(drag: Drag) -> ((Int, Int), (Int, Int), Str) {
  match drag {
    :lane(_, :whole) => ((132, 200), (127, 200), "] ] , , , , ,")
    :lane(_, :left_edge) => ((123, 200), (128, 200), "] ] . . . . . < < < < <")
    :lane(_, :right_edge) => ((141, 200), (146, 200), "] ] > > > > >")
    :mark(_, _) => ((132, 580), (132, 572), "] ] k a shift+j shift+j")
    :new_lane | :nothing => panic("Outline all makes the lanes, and these keys then adjust them")
  }
}

test "the keys leave the same scoring as each kind of drag, and are one step to undo as it is" {
  set_time_limit(120s)
  drag =
    each(Drag.lane(1, :whole), Drag.lane(1, :left_edge), Drag.lane(1, :right_edge), Drag.mark(1, 2))
  (from, to, keys) = both_ways(drag)
  tab = open_saved(small_scoring())
  if drag is :mark(_, _) { tab.click("Bands") }
  drag_gel(tab, from, to)
  dragged = saved(tab)
  for key in ["ctrl+z", "escape"] { tab.press(key) }
  for key in keys.split(' ') { tab.press(key) }
  expect dragged != [small_scoring()] and saved(tab) == dragged
  tab.press("ctrl+z")
  expect saved(tab) == [small_scoring()]
}

// The two runs start with the same lanes, so a tool that reached the wrong one would still work.
test "the tools change only the open run, and each change is one step to undo" {
  set_time_limit(120s)
  opened = each(Run.first, Run.rerun)
  both = with_rerun(small_scoring(), [2, 3, 4, 5, 6], small_scoring().lanes)
  tab = open_saved(both)
  tab.click(opened.label)
  var past: List<Scoring> = [both]
  drag_gel(tab, (347, 200), (337, 200))
  expect_run_change(tab, edit past, opened, it => it.shift_lane(5, :left_edge, -10))
  tab.type("Name", "Old elm")
  expect_run_change(tab, edit past, opened, it => it.change_lane(5, elm => elm.name = "Old elm"))
  tab.click("Bands")
  drag_gel(tab, (244, 400), (244, 420))
  expect_run_change(
    tab,
    edit past,
    opened,
    it => it.change_lane(3, cedar => cedar.move_mark(1, 420)),
  )
  tab.press("u")
  expect_run_change(
    tab,
    edit past,
    opened,
    it => it.change_lane(3, cedar => cedar.set_uncertain(1, false)),
  )
  tab.click("Remove lane")
  expect_run_change(tab, edit past, opened, it => it.remove_lane(3))
  tab.type("Tolerance", "50")
  expect_change(tab, edit past, it => it.tolerance = 50)
  expect_undo_and_redo(tab, past)
}

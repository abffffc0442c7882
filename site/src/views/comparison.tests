import test_tabs { BrowserTab, css }
import ../driving {
  fail_lane, headline, open_saved, open_scored, remove_lanes, rerun_plants, score,
}
import ../gel/examples as gels { gel_one }
import ../rules/scoring { Scoring }
import ../rules/examples { change_lane, lane_at, scoring_of, small_scoring }

with test_tabs

fn symbols(tab: BrowserTab) -> Text { tab.texts(css(".symbol")).join("") }

test "any two plants can be compared, group by group" {
  tab = open_saved(small_scoring())
  expect symbols(tab) == "==·"
  tab.click("Ash and Cedar")
  expect symbols(tab) == "=?·"
  expect tab.texts(css("figure p")) == ["No difference in the 2 size groups with data for both."]
  tab.type("Lower plant", "Lane 5 (lane 5)")
  expect symbols(tab) == "=≠≠" and tab.texts(css("figure .badge")) == ["Different"]
  expect tab.texts(css("figure p")) == ["They differ in 2 of the 3 size groups with data for both."]
  tab.type("Upper plant", "Elm (lane 6)")
  expect tab.texts(css("figure p")) == ["No size group has data for both."]
}

test "the comparison keeps its plants when another lane is removed, and survives losing its own" {
  tab = open_saved(small_scoring())
  tab.click("Birch and Cedar")
  remove_lanes(tab, [2])
  expect symbols(tab) == "=?·"
  remove_lanes(tab, [3, 4, 5])
  expect tab.is_visible("No results yet") and headline(tab) == []
}

test "the comparison keeps its plants when the rerun that one of them was on is removed" {
  set_time_limit(180s)
  tab = open_scored()
  fail_lane(tab, 19)
  tab.click("WN316 and WN365")
  rerun_plants(tab, ["WN511"])
  score(tab)
  tab.type("Upper plant", "WN511 (lane 19+R2)")
  tab.click("Remove rerun")
  expect tab.has_text(css("dialog"), "Remove the rerun of gel 1, typical run?")
  tab.click("Remove the rerun")
  expect tab.texts(css("figure option:checked")) == ["WN511 (lane 19)", "WN365 (lane 10)"]
  expect tab.texts(css("figure p")) == ["No size group has data for both."]
}

// How green a strip is, halfway across, under the symbol for one group.
fn glow_under(tab: BrowserTab, strip: Str, size: Int) -> Int {
  label = tab.bounding_box(css(".size", text: "{size}"))
  box = tab.bounding_box(css(strip))
  tab.color_at(css(strip), label.x + label.width / 2.0 - box.x, box.height / 2.0).g
}

test "each strip shows its own plant's bands, in line with their groups" {
  tab = open_scored()
  tab.type("Upper plant", "WN125 (lane 3)")
  tab.type("Lower plant", "WN404 (lane 11)")
  (upper, lower) = (".strip:first-child", ".strip:last-child")
  expect glow_under(tab, upper, 483) > 180 and glow_under(tab, lower, 483) > 180
  expect glow_under(tab, upper, 559) > 180 and glow_under(tab, lower, 559) < 70
}

// The left and right ends of each size that shows, in the groups that match this selector.
fn extents(tab: BrowserTab, selector: Str) -> List<(F64, F64)> {
  var found = List<(F64, F64)>()
  for i in 1..=tab.count(css(".symbol")) {
    size = css(".strips g{selector}:nth-of-type({i}) .size")
    if not tab.is_visible(size) { continue }
    box = tab.bounding_box(size)
    found.push((box.x, box.x + box.width))
  }

  found
}

fn overlaps(tab: BrowserTab) -> Int {
  shown = extents(tab, "")
  shown.count(a => shown.count(b => a.0 < b.1 and b.0 < a.1) > 1)
}

test "when groups crowd, each keeps its symbol, and no size overlaps another" {
  set_time_limit(120s)
  tab = open_scored()
  fail_lane(tab, 1)
  tab.type("Upper plant", "WN316 (lane 9)")
  tab.type("Lower plant", "WN365 (lane 10)")
  for width in [1280, 390] {
    tab.resize(width, 800)
    expect tab.texts(css(".symbol")).size == 34 and overlaps(tab) == 0
    expect extents(tab, "").is_empty() == (width == 390)
  }
}

// There are eighteen groups, a pitch apart, on both sides of 1000 bp. The two plants that are
// compared share every third one, and a third plant has the rest.
test "however close the groups, no sizes overlap, and those that both plants lack go first" {
  set_time_limit(120s)
  (pitch, has_room_for_shared, has_room_for_all) =
    each((4, false, false), (9, true, false), (14, true, false), (27, true, true))
  depths = List.filled_by(18, i => 220 + (i - 4) * pitch)
  shared = List.filled_by(6, i => depths[3 * i])

  // These rungs are close enough that bands 4 pixels apart are in different groups.
  ladder = lane_at(76, [100, 200, 255, 350, 500, 600], role: :reference(:mass))
  var scoring =
    scoring_of([ladder, lane_at(132, shared), lane_at(188, shared), lane_at(244, depths)])
  scoring.tolerance = 25
  tab = open_saved(scoring)
  tab.resize(each(1280, 600), 800)
  expect tab.texts(css(".symbol")).join("") == "=··".repeat(6) and overlaps(tab) == 0
  (present, absent) = (extents(tab, ".both_present").size, extents(tab, ".both_absent").size)
  expect present > 0 and (present == 6) == has_room_for_shared
  expect (absent == 12) == has_room_for_all and (absent == 0 or present == 6)
}

// WN316 and WN365 are duplicates, and WN316 has been run again.
fn with_wn316_rerun() -> Scoring { gels.rerun_of(gel_one, gels.scored(gel_one), [9]) }

// For each group, whether a strip has a bright band under its symbol.
fn bands_in(tab: BrowserTab, strip: Int) -> Text {
  canvas = css(".strip:nth-of-type({strip})")
  box = tab.bounding_box(canvas)
  List
    .filled_by(tab.count(css(".symbol")), i => {
      symbol = tab.bounding_box(css(".strips g:nth-of-type({i + 1}) .symbol"))
      glow = tab.color_at(canvas, symbol.x + symbol.width / 2.0 - box.x, box.height / 2.0).g
      if glow > 150 { "1" } else { "0" }
    })
    .join("")
}

test "each of a plant's lanes has a labeled strip, lined up by size though the runs differ" {
  set_time_limit(120s)
  tab = open_saved(with_wn316_rerun())
  tab.resize(each(1280, 390), 800)
  tab.click("WN316 and WN365")
  expect tab.texts(css(".strip-label")) == ["WN316, lane 9", "WN316, lane R2", "WN365, lane 10"]

  // Lane 9's band at 646 bp is faint.
  expect [1, 2, 3].map(strip => bands_in(tab, strip))
    == ["011010110000110", "011011110000110", "011011110000110"]
}

test "the groups that only the rerun can size keep their places, and a short lane says so" {
  set_time_limit(120s)
  var scoring = with_wn316_rerun()
  for rung in [8, 9, 10] {
    change_lane(edit scoring, :first, 6, ladder => ladder.set_uncertain(rung, true))
  }

  tab = open_saved(scoring)
  tab.type("Upper plant", "WN316 (lane 9+R2)")
  tab.type("Lower plant", "WN365 (lane 10)")
  short = "(sized only from 400 to 1500 bp)"
  expect tab.texts(css(".strip-label"))
    == ["WN316, lane 9 {short}", "WN316, lane R2", "WN365, lane 10 {short}"]
  expect [2, 3].map(strip => bands_in(tab, strip)) == ["01101111011", "01101111000"]
  expect extents(tab, "").size == 11 and overlaps(tab) == 0
}

test "a lane whose run has no range is named, but can't be lined up" {
  set_time_limit(120s)
  run = each(Run.first, Run.rerun)
  var scoring = with_wn316_rerun(), part = scoring.part(run)
  for at in 0..part.lanes.size { part.change_lane(at, lane => lane.role = :plant) }
  tab = open_saved(scoring.with_part(run, part))
  tab.type("Lower plant", "WN316 (lane 9+R2)")
  lane = if run == :first { "9" } else { "R2" }
  expect tab.is_visible("WN316, lane {lane} (not shown until its run has a reference range)")
  expect tab.count(css(".strip")) == if run == :first { 1 } else { 2 }
}

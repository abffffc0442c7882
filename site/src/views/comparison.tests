import test_tabs { BrowserTab, css }
import ../driving { click_gel, open_scored, open_with }
import ../rules/examples { ladder_at, lane_at, scoring_of }

with test_tabs

// The left and right ends of each size that shows, in the groups that match this selector.
fn extents(tab: BrowserTab, selector: Str) -> List<(F64, F64)> {
  var found = List<(F64, F64)>()
  for i in 1..=tab.count(css(".symbol")) {
    size = css(".strips g{selector}:nth-of-type({i}) .size")
    if not tab.is_visible(size) { continue }
    box = tab.bounding_box(size)
    found.push((box.x, box.x + box.width))
  }

  found
}

fn overlaps(tab: BrowserTab) -> Int {
  shown = extents(tab, "")
  shown.count(a => shown.count(b => a.0 < b.1 and b.0 < a.1) > 1)
}

test "when groups crowd, each keeps its symbol, and no size overlaps another" {
  set_time_limit(120s)
  tab = open_scored()
  click_gel(tab, 76, 24)
  tab.click("This lane failed")
  tab.type("Upper plant", "WN316 (lane 9)")
  tab.type("Lower plant", "WN365 (lane 10)")
  for width in [1280, 390] {
    tab.resize(width, 800)
    expect tab.texts(css(".symbol")).size == 34 and overlaps(tab) == 0
    expect extents(tab, "").is_empty() == (width == 390)
  }
}

// There are eighteen groups, a pitch apart, on both sides of 1000 bp. The two plants that are
// compared share every third one, and a third plant has the rest.
test "however close the groups, no sizes overlap, and those that both plants lack go first" {
  set_time_limit(120s)
  (pitch, has_room_for_shared, has_room_for_all) =
    each((4, false, false), (9, true, false), (14, true, false), (27, true, true))
  depths = List.filled_by(18, i => 220 + (i - 4) * pitch)
  shared = List.filled_by(6, i => depths[3 * i])
  var scoring =
    scoring_of([ladder_at(76), lane_at(132, shared), lane_at(188, shared), lane_at(244, depths)])
  scoring.tolerance = 15
  tab = open_with(scoring)
  tab.resize(each(1280, 600), 800)
  expect tab.texts(css(".symbol")).join("") == "=··".repeat(6) and overlaps(tab) == 0
  (present, absent) = (extents(tab, ".both_present").size, extents(tab, ".both_absent").size)
  expect present > 0 and (present == 6) == has_room_for_shared
  expect (absent == 12) == has_room_for_all and (absent == 0 or present == 6)
}

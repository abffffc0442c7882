import test_tabs { BrowserTab, css }
import ../driving { click_gel, open_scored }

with test_tabs

// The left and right ends of each size that shows, in the groups that match this selector.
fn extents(tab: BrowserTab, selector: Str) -> List<(F64, F64)> {
  var found = List<(F64, F64)>()
  for i in 1..=tab.count(css(".symbol")) {
    size = css(".strips g{selector}:nth-of-type({i}) .size")
    if not tab.is_visible(size) { continue }
    box = tab.bounding_box(size)
    found.push((box.x, box.x + box.width))
  }

  found
}

fn overlaps(tab: BrowserTab) -> Int {
  shown = extents(tab, "")
  shown.count(a => shown.count(b => a.0 < b.1 and b.0 < a.1) > 1)
}

test "when groups crowd, each keeps its symbol, and no size overlaps another" {
  set_time_limit(120s)
  tab = open_scored()
  click_gel(tab, 76, 24)
  tab.click("This lane failed")
  tab.type("Upper plant", "WN316 (lane 9)")
  tab.type("Lower plant", "WN365 (lane 10)")
  for width in [1280, 390] {
    tab.resize(width, 800)
    expect tab.texts(css(".symbol")).size == 34 and overlaps(tab) == 0
    expect extents(tab, "").is_empty() == (width == 390)
  }
}

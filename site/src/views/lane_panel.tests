import test_tabs { BrowserTab, css, open_tab }
import ../driving { click_gel, lane_alerts, lane_names, number_in }

with test_tabs

fn band_labels(tab: BrowserTab) -> List<Text> { tab.texts(css(".band")) }

// Outlines the first ladder, and has its bands found.
fn with_ladder() -> BrowserTab {
  tab = open_tab("/")
  click_gel(tab, 76, 70)
  tab.click("Find in this lane")
  tab.type("Contains", "100 bp ladder")
  tab
}

test "a labeled reference gives its marks their known sizes, and sizes a plant's bands" {
  tab = with_ladder()
  expect band_labels(tab)
    == ["1500", "1000", "900", "800", "700", "600", "500", "400", "300", "200", "100"]

  for (size, depth) in [(1000, 233), (900, 248), (800, 266), (700, 287)] {
    tab.click("{size}")
    expect number_in(tab, ".trace .selected", "x1") == F64(depth)
  }

  // So a band at 235 is 1000 × 0.9^(2/15), and one at 280 is 800 × 0.875^(14/21).
  click_gel(tab, 132, 70)
  tab.click("Find in this lane")
  expect band_labels(tab)[..2] == ["986", "732"]
}

test "the wrong ladder isn't used, and the page says why" {
  tab = with_ladder()
  tab.type("Contains", "Mass ladder")
  expect tab.is_visible(
    "This ladder has 6 bands, but the lane has 11 marks. It isn't used until they agree."
  )
  expect band_labels(tab).all(label => label == "No size")
  tab.type("Contains", "A plant")
  expect lane_alerts(tab)
    == ["The loading sheet has a ladder here, but it's being scored as a plant."]
}

test "a typed name is one step to undo, and stays with its own lane" {
  tab = with_ladder()
  click_gel(tab, 132, 70)
  tab.type("Name", "By the pond")
  tab.click("Next lane")
  expect tab.value("Name") == "Ladder" and lane_names(tab) == ["Ladder", "By the…"]
  tab.click("Undo")
  expect tab.value("Name") == "WN122"
}

test "a lane that's removed comes back with its marks" {
  tab = with_ladder()
  tab.click("Remove lane")
  expect tab.count(css(".lane")) == 0 and tab.is_visible("Loading sheet")
  tab.click("Undo")
  expect tab.count(css(".mark")) == 11 and tab.is_visible("Lane 1")
}

test "finding bands a second time adds none, and says so" {
  tab = with_ladder()
  tab.click("Find in this lane")
  expect tab.count(css(".mark")) == 11 and tab.is_visible("No more bands were found.")
}

test "the trace rises at a band, and is low between bands" {
  tab = with_ladder()
  points = tab.attribute(css(".trace polygon"), "points") else panic("it has points")

  // After a corner, there's a point for each depth. The plot is 130 high, and its top is 0.
  heights = points.split(' ')
    .list()[1..]
    .map(point => point.cut(',').1?.to_float() else panic("it's a number"))
  expect heights[342] < 40.0 and heights[360] > 100.0
}

// A selection is a position in a list, so a stale one would send her next change somewhere else.
test "adding marks above the selected one, or lanes before its lane, lets go of it" {
  tab = open_tab("/")
  click_gel(tab, 132, 70)
  tab.click("Bands")
  click_gel(tab, 132, 500)
  expect tab.count(css(".mark.selected")) == 1
  tab.click("Find in this lane")
  expect tab.count(css(".mark.selected")) == 0 and tab.count(css(".lane.selected")) == 1
  tab.click("Outline all")
  expect tab.count(css(".lane.selected")) == 0
}

import test_tabs { BrowserTab, css, open_tab, wait }
import ../driving { click_gel, glow_at, open_scored, selected_mark }

with test_tabs

test "a line of equal size goes through its band in each reference" {
  tab = open_tab("/")
  click_gel(tab, 580, 70)
  for x in [76, 1140] {
    expect tab.count(css(".contours")) == if x == 76 { 0 } else { 1 }
    click_gel(tab, x, 70)
    tab.click("Find in this lane")
    tab.type("Contains", "100 bp ladder")
  }

  // The two ladders have marks at the depths 342 and 353, and the lane between is 47% of the way.
  expect tab.count(css("[transform='translate(52 342)'], [transform='translate(1116 353)']")) == 2
  line = tab.attribute(css("[data-size='500']"), "points")
  expect line == "48,342 76,342 580,347 1140,353 1200,353"
  expect tab.texts(css(".contours text")).size == 11
}

test "a selected band lights up the others in its group, and one with no size is gray" {
  tab = open_tab("/")
  for x in [76, 132, 188] {
    click_gel(tab, x, 70)
    tab.click("Find in this lane")
    if x == 76 { tab.type("Contains", "100 bp ladder") }
  }

  tab.click("Bands")
  click_gel(tab, 132, 235)
  expect tab.attribute(css(".mark.kin:not(.selected)"), "transform") == "translate(164 238)"
  expect tab.attribute(css(".mark.unsized"), "transform") == "translate(164 124)"
}

// The depths along one line of equal size.
fn line_depths(tab: BrowserTab, size: Int) -> List<F64> {
  points = tab.attribute(css("[data-size='{size}']"), "points") else panic("it has points")
  points.split(' ').list().map(point => point.cut(',').1?.to_float() else panic("it's a number"))
}

test "straightening levels the lines and the bands under them, and changes no result" {
  tab = open_scored()
  tab.set_frame_rate(5)
  table = tab.texts(css("#presence tr"))
  expect Set.of(line_depths(tab, 100).map(depth => depth.bits())).size > 5
  tab.click("Straighten")
  wait(1s)
  level = line_depths(tab, 100)[0]
  expect line_depths(tab, 100).all(depth => depth == level)
  row = level.to_int_clamped(0, 700)
  expect [76, 412, 804, 1140].all(x => glow_at(tab, x, row) > 180)
  expect tab.texts(css("#presence tr")) == table

  // A click finds the band that's drawn there, which is 40 pixels from where it really is.
  click_gel(tab, 76, row)
  expect tab.is_visible("100 bp") and tab.count(css(".mark")) == 174
  expect selected_mark(tab) == "translate(52 {level})"
}

test "straightening needs two references, and stops when they're gone" {
  tab = open_scored()
  tab.set_frame_rate(5)
  tab.click("Straighten")
  tab.click("Undo")
  wait(1s)
  expect tab.is_disabled("Straighten") and tab.attribute("Straighten", "aria-pressed") == "false"
  expect glow_at(tab, 76, 341) > 200
}

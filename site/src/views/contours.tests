import test_tabs { css, open_tab }
import ../driving { click_gel }

with test_tabs

test "a line of equal size goes through its band in each reference" {
  tab = open_tab("/")
  click_gel(tab, 580, 70)
  for x in [76, 1140] {
    expect tab.count(css(".contours")) == if x == 76 { 0 } else { 1 }
    click_gel(tab, x, 70)
    tab.click("Find in this lane")
    tab.type("Contains", "100 bp ladder")
  }

  // The two ladders have marks at the depths 342 and 353, and the lane between is 47% of the way.
  expect tab.count(css("[transform='translate(52 342)'], [transform='translate(1116 353)']")) == 2
  line = tab.attribute(css("[data-size='500']"), "points")
  expect line == "48,342 76,342 580,347 1140,353 1200,353"
  expect tab.texts(css(".contours text")).size == 11
}

test "a selected band lights up the others in its group, and one with no size is gray" {
  tab = open_tab("/")
  for x in [76, 132, 188] {
    click_gel(tab, x, 70)
    tab.click("Find in this lane")
    if x == 76 { tab.type("Contains", "100 bp ladder") }
  }

  tab.click("Bands")
  click_gel(tab, 132, 235)
  expect tab.attribute(css(".mark.kin:not(.selected)"), "transform") == "translate(164 238)"
  expect tab.attribute(css(".mark.unsized"), "transform") == "translate(164 124)"
}

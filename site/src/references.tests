// What the page says when a reference is off its bands or out of use, or there are too few.
import test_tabs
import ./driving { band_summary, fail_lane, lane_alerts, open_scored, select_lane, statuses }

with test_tabs

test "a ladder with a mark off its band is flagged even if that's doubted, and is unused without it" {
  set_time_limit(120s)
  tab = open_scored()
  select_lane(tab, 7)
  tab.click("500")
  expect band_summary(tab) == ["500 bp", "A known size in the ladder."] and lane_alerts(tab) == []

  for _ in 0..7 { tab.press("shift+j") }
  warning = "These marks aren't spaced as this ladder's bands should be. One may be on the wrong band, which would throw off the sizes."
  expect lane_alerts(tab) == [warning]
  tab.click("Uncertain")
  expect lane_alerts(tab) == [warning]
  expect band_summary(tab)
    == ["500 bp", "A known size, placed from the other references while it's uncertain."]

  tab.click("Remove band")
  tab.press("j")
  expect band_summary(tab) == ["No size", "This reference lane isn't being used."]
  expect statuses(tab)[2] == "3 in use, 100–1500 bp"
}

test "as the references fail one by one, a plant's lane says what that does to its sizes" {
  set_time_limit(120s)
  tab = open_scored()
  for number in [7, 14] { fail_lane(tab, number) }
  select_lane(tab, 8)
  expect lane_alerts(tab) == [
    "Two references can't show how the gel curves, so the sizes here may be well out. Use a third.",
  ]

  fail_lane(tab, 20)
  select_lane(tab, 8)
  expect lane_alerts(tab)
    == ["There's no reference on one side, so uneven running isn't corrected here."]

  fail_lane(tab, 1)
  select_lane(tab, 8)
  expect tab.is_visible("No results yet") and lane_alerts(tab) == []
  tab.press("j")
  expect band_summary(tab) == ["No size", "There's no reference to size it against yet."]
}

// Doubting a ladder's mark on a gel that has a rerun, from end to end.
import test_tabs { BrowserTab, css }
import ./driving { exported, fail_lane, lane_alerts, open_scored, pairs_called, rerun_ticked, row_of, select_lane, selected_mark, sentences, shares, table_rows, toggle_rungs }

with test_tabs

test "a doubted mark is placed from the other ladders, until they're all doubted" {
  set_time_limit(180s)
  tab = open_scored(number: 20, quality: :tidy)
  rerun_ticked(tab, 3)
  tab.click("First run")
  toggle_rungs(tab, ["300"])
  expect pairs_called(tab, "Identical") == ["RR169 and RR359", "RR218 and RR433", "RR304 and RR383"]
  expect shares(tab) == "Share 31% 50% 100% 31% 56% 50% 56% 100% 13% 50% 50% 56% 100% 44% 50%"
  expect lane_alerts(tab) == [
    "The mark for 300 bp is uncertain, so that size is placed from the other references. Confirm it if you can.",
  ]
  expect tab.is_visible("A known size, placed from the other references while it's uncertain.")

  (sizes, place) = (exported(tab, "Export bands and notes"), selected_mark(tab))
  for _ in 0..4 { tab.press("shift+j") }
  expect selected_mark(tab) != place and exported(tab, "Export bands and notes") == sizes

  for well in [1, 14, 20] { toggle_rungs(tab, ["300"], well: well) }
  expect tab.is_visible("A known size, left out while it's uncertain.")
  expect tab.texts(css(".contours text")) == ["2000", "1500", "1000", "750", "500", "150"]
  for well in [1, 7, 14, 20] {
    select_lane(tab, well)
    expect lane_alerts(tab) == [
      "The mark for 300 bp is uncertain, so that size is left out of this run. The runs' sizes may disagree. Confirm it if you can.",
    ]
  }

  tab.click("Rerun")
  expect tab.texts(css(".contours text")).has("300")
}

test "a doubted mark doesn't make one band unique to two plants" {
  set_time_limit(180s)
  tab = open_scored(number: 597, quality: :rough)
  for number in [5, 18] { fail_lane(tab, number) }
  rerun_ticked(tab, 10)
  tab.click("First run")
  toggle_rungs(tab, ["1200"])
  expect sentences(tab) == ["No plant has a band of its own."]
  expect tab.is_visible("16 plants in 15 size groups, named by their sizes in base pairs.")
  for name in ["FA193", "FA240"] { expect row_of(tab, name).words().list()[1][1] == '1' }
  expect table_rows(tab).all(row => row.ends_with(" 0"))
  expect pairs_called(tab, "Identical") == ["FA132 and FA557", "FA188 and FA536", "FA216 and FA284"]
}

// Doubting a ladder's marks, which are then placed, or left out, or shorten the range.
import test_tabs { BrowserTab, css }
import ./driving {
  band_summary, cells_described, conflicts, exported, fail_lane, lane_alerts, lane_warning,
  open_rerun, open_scored, pair_rows, pairs_called, rerun_plants, rerun_ticked, row_of, score,
  select_lane, selected_mark, sentences, shares, table_rows, toggle_rungs,
}

with test_tabs

test "a ladder with doubted rungs is flagged, on the page and in the files, and sizing goes on" {
  set_time_limit(120s)
  tab = open_scored()
  toggle_rungs(tab, ["1000", "900", "800", "700", "600", "500", "400", "300", "200"])
  expect tab.texts(lane_warning()) == ["Before you rely on these results, check lane 7, lane 19."]
  expect lane_alerts(tab) == [
    "The marks for 1000, 900, 800, 700, 600, 500, 400, 300 and 200 bp are uncertain, so those sizes are placed from the other references. Confirm them if you can.",
  ]
  select_lane(tab, 8)
  expect tab.texts(css(".band")).filter(size => size != "No size").last() == "229"

  check = "Check reference lane 7."
  pair = exported(tab, "Export pairs").1.first_where(row => row.starts_with("WN275|8|WN422|12|"))
  expect pair is some(row) and row.contains("|Identical|") and row.ends_with("|0|{check}|{check}")
  select_lane(tab, 19)
  [warning] = lane_alerts(tab) else panic("WN511 is flagged")
  expect exported(tab, "Export table").1[16].ends_with("|{warning} {check}")
}

test "a doubted mark is placed from the other ladders, until they're all doubted" {
  set_time_limit(180s)
  tab = open_scored(number: 20, quality: :tidy)
  rerun_ticked(tab, 3)
  tab.click("First run")
  toggle_rungs(tab, ["300"])
  expect pairs_called(tab, "Identical") == ["RR169 and RR359", "RR218 and RR433", "RR304 and RR383"]
  expect shares(tab) == "Share 31% 50% 100% 31% 56% 50% 56% 100% 13% 50% 50% 56% 100% 44% 50%"
  expect lane_alerts(tab) == [
    "The mark for 300 bp is uncertain, so that size is placed from the other references. Confirm it if you can.",
  ]
  expect tab.is_visible("A known size, placed from the other references while it's uncertain.")

  (sizes, place) = (exported(tab, "Export bands and notes"), selected_mark(tab))
  for _ in 0..4 { tab.press("shift+j") }
  expect selected_mark(tab) != place and exported(tab, "Export bands and notes") == sizes

  for well in [1, 14, 20] { toggle_rungs(tab, ["300"], well: well) }
  expect tab.is_visible("A known size, left out while it's uncertain.")
  expect tab.texts(css(".contours text")) == ["2000", "1500", "1000", "750", "500", "150"]
  for well in [1, 7, 14, 20] {
    select_lane(tab, well)
    expect lane_alerts(tab) == [
      "The mark for 300 bp is uncertain, so that size is left out of this run. The runs' sizes may disagree. Confirm it if you can.",
    ]
  }

  tab.click("Rerun")
  expect tab.texts(css(".contours text")).has("300")
}

test "a doubted mark doesn't make one band unique to two plants" {
  set_time_limit(180s)
  tab = open_scored(number: 597, quality: :rough)
  for number in [5, 18] { fail_lane(tab, number) }
  rerun_ticked(tab, 10)
  tab.click("First run")
  toggle_rungs(tab, ["1200"])
  expect sentences(tab) == ["No plant has a band of its own."]
  expect tab.is_visible("16 plants in 15 size groups, named by their sizes in base pairs.")
  for name in ["FA193", "FA240"] { expect row_of(tab, name).words().list()[1][1] == '1' }
  expect table_rows(tab).all(row => row.ends_with(" 0"))
  expect pairs_called(tab, "Identical") == ["FA132 and FA557", "FA188 and FA536", "FA216 and FA284"]
}

// Only FA329 has a band at 200 bp. FA409 and FA411 each have one above 2000 bp.
test "plants aren't identical while doubted rungs hide the band that tells them apart" {
  set_time_limit(120s)
  tab = open_scored(number: 2)
  toggle_rungs(tab, ["300", "150"])
  expect pair_rows(tab).has("FA299 and FA329 Match with gaps 4 0")
  expect pair_rows(tab).size == 5 and not pair_rows(tab).any(row => row.contains("Identical"))
  (_, file) = exported(tab, "Export pairs")
  expect file.any(
    row => row.starts_with("FA299|")
      and row.contains("|FA329|")
      and row.contains("|Match with gaps|4|7|0")
  )
  tab.click("FA299 and FA329")
  expect tab.texts(css("figure .badge")) == ["Match with gaps"]
  expect tab.texts(css("figure p")) == [
    "No difference in the 7 size groups with data for both.",
    "Doubted reference marks have shortened the range, and FA299 and FA329 have marks beyond it. The plants may differ there.",
  ]

  toggle_rungs(tab, ["300?", "150?"])
  expect tab.texts(css("figure .badge")) == ["Different"] and tab.count(css("figure p")) == 1
  expect not pair_rows(tab).any(row => row.starts_with("FA299 and FA329"))
  expect pair_rows(tab).any(row => row.starts_with("FA409 and FA411 Identical"))
}

test "a doubted top rung unsettles only the pairs with a mark above the range" {
  set_time_limit(120s)
  tab = open_scored(number: 8)
  toggle_rungs(tab, ["2000"])
  expect pair_rows(tab).any(row => row.starts_with("WN204 and WN248 Match with gaps"))
  expect pair_rows(tab).any(row => row.starts_with("WN352 and WN363 Identical"))
}

test "the comparison names the one plant that has a mark beyond a shortened end" {
  set_time_limit(120s)
  tab = open_scored(number: 8)
  toggle_rungs(tab, ["2000"])
  tab.click("WN204 and WN248")
  tab.click("WN248")
  tab.press("j")
  expect band_summary(tab)[0] == "No size"
  tab.click("Remove band")
  expect tab.texts(css("figure .badge")) == ["Match with gaps"]
  expect tab.texts(css("figure p"))[1..] == [
    "Doubted reference marks have shortened the range, and WN204 has a mark beyond it. The plants may differ there.",
  ]
}

// The lane, depth and size of each mark on the first run.
fn first_sizes(tab: BrowserTab) -> List<Text> {
  exported(tab, "Export bands and notes").1
    .map(row => row.split('|').list()[1..4].join(" "))
    .filter(row => not row.starts_with("R"))
}

test "doubted rungs on the rerun shorten only its own range" {
  set_time_limit(180s)
  tab = open_scored()
  fail_lane(tab, 19)
  before = first_sizes(tab)
  rerun_plants(tab, ["WN275", "WN511"])
  score(tab)
  toggle_rungs(tab, ["300", "200", "100"])
  expect first_sizes(tab) == before and conflicts(tab) == 0
  expect row_of(tab, "WN511") == "19+R3 001010011??????"
  expect row_of(tab, "WN275") == "8+R2 101001011??11??"
  check = "Check reference lane R7."
  expect exported(tab, "Export pairs").1
    .has("WN275|8+R2|WN422|12|Match with gaps|7|11|4|{check}|{check}")

  // It has two marks below 400 bp, which are its last.
  for _ in 0..2 {
    select_lane(tab, 2)
    tab.press("k")
    expect tab.is_visible("It's below the smallest reference, 400 bp.")
    tab.click("Remove band")
  }

  expect row_of(tab, "WN275") == "8+R2 101001011001100"
  expect pair_rows(tab).has("WN275 and WN422 Identical 7 0")
}

test "past a rerun's shortened end, a cell says whether a mark could be that size" {
  set_time_limit(180s)
  tab = open_rerun(["WN511"])
  toggle_rungs(tab, ["300", "200", "100"])
  expect lane_alerts(tab) == [
    "The marks for 300, 200 and 100 bp are uncertain, so those sizes are left out of this run. Confirm them if you can.",
  ]

  unsized = "missing, because a band beyond its run's reference range could be this size"
  expect row_of(tab, "WN511") == "19+R2 001010011??????"
  expect cells_described(tab, "WN511", unsized) == 6

  select_lane(tab, 2)
  for key in ["k", "delete", "k", "delete"] { tab.press(key) }
  out_of_range = "missing, because this size is beyond the reference range of the lane's run"
  expect row_of(tab, "WN511") == "19+R2 001010011??????"
  expect cells_described(tab, "WN511", out_of_range) == 6
}

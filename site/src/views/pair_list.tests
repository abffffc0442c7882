import test_tabs { BrowserTab, css, open_tab }
import ../driving { click_gel, exported, headline, lane_alerts, lane_link, lane_warning, open_saved, open_scored, pair_rows, remove_lanes, score, toggle_rungs }
import ../rules/examples { small_scoring }

with test_tabs

fn symbols(tab: BrowserTab) -> Text { tab.texts(css(".symbol")).join("") }

test "the pairs are listed by their evidence, and a failed lane's only on request" {
  tab = open_saved(small_scoring())
  expect pair_rows(tab) == [
    "Ash and Birch Identical 2 0",
    "Ash and Cedar Match with gaps 1 1",
    "Birch and Cedar Match with gaps 1 1",
  ]
  expect headline(tab) == ["3 possible duplicates"]
  tab.click("Show 4 pairs with too little data to compare")
  expect pair_rows(tab).size == 7 and pair_rows(tab)[6] == "Lane 5 and Elm Too little data 0 3"
}

test "any two plants can be compared, group by group" {
  tab = open_saved(small_scoring())
  expect symbols(tab) == "==·"
  tab.click("Ash and Cedar")
  expect symbols(tab) == "=?·"
  expect tab.texts(css("figure p")) == ["No difference in the 2 size groups with data for both."]
  tab.type("Lower plant", "Lane 5 (lane 5)")
  expect symbols(tab) == "=≠≠" and tab.texts(css("figure .badge")) == ["Different"]
  expect tab.texts(css("figure p")) == ["They differ in 2 of the 3 size groups with data for both."]
  tab.type("Upper plant", "Elm (lane 6)")
  expect tab.texts(css("figure p")) == ["No size group has data for both."]
}

test "the comparison keeps its plants when another lane is removed, and survives losing its own" {
  tab = open_saved(small_scoring())
  tab.click("Birch and Cedar")
  remove_lanes(tab, [2])
  expect symbols(tab) == "=?·"
  remove_lanes(tab, [3, 4, 5])
  expect tab.is_visible("No results yet") and headline(tab) == []
}

test "confirming a faint band turns a match with gaps into an identical pair" {
  tab = open_scored()
  expect pair_rows(tab).has("WN316 and WN365 Match with gaps 7 1")
  click_gel(tab, 524, 319)
  tab.click("Certain")
  expect pair_rows(tab).has("WN316 and WN365 Identical 8 0")
}

// How green a strip is, halfway across, under the symbol for one group.
fn glow_under(tab: BrowserTab, strip: Str, size: Int) -> Int {
  label = tab.bounding_box(css(".size", text: "{size}"))
  box = tab.bounding_box(css(strip))
  tab.color_at(css(strip), label.x + label.width / 2.0 - box.x, box.height / 2.0).g
}

test "each strip shows its own plant's bands, in line with their groups" {
  tab = open_scored()
  tab.type("Upper plant", "WN125 (lane 3)")
  tab.type("Lower plant", "WN404 (lane 11)")
  (upper, lower) = (".strip:first-child", ".strip:last-child")
  expect glow_under(tab, upper, 483) > 180 and glow_under(tab, lower, 483) > 180
  expect glow_under(tab, upper, 559) > 180 and glow_under(tab, lower, 559) < 70
}

// It's WN275, in the eighth well, that's a duplicate of WN422.
test "an outline that's dragged to another well doesn't quietly name the wrong duplicate" {
  tab = open_tab("/")
  click_gel(tab, 132, 70)
  driving.drag_gel(tab, (132, 300), (468, 300))
  score(tab)
  expect tab.texts(lane_warning()) == ["Before you rely on these results, check lane 8, lane 19."]
  tab.click(lane_link("lane 8"))
  expect lane_alerts(tab)
    == ["The loading sheet has WN275 here, but this lane has another well's name."]
  tab.type("Name", "WN275")
  expect pair_rows(tab)[0] == "WN275 and WN422 Identical 7 0"
    and tab.count(css("aside .alert")) == 0
}

// Only FA329 has a band at 200 bp. FA409 and FA411 each have one above 2000 bp.
test "plants aren't identical while doubted rungs hide the band that tells them apart" {
  set_time_limit(120s)
  tab = open_scored(number: 2)
  toggle_rungs(tab, ["300", "150"])
  expect pair_rows(tab).has("FA299 and FA329 Match with gaps 4 0")
  expect pair_rows(tab).size == 5 and not pair_rows(tab).any(row => row.contains("Identical"))
  (_, file) = exported(tab, "Export pairs")
  expect file.any(
    row => row.starts_with("FA299|")
      and row.contains("|FA329|")
      and row.contains("|Match with gaps|4|7|0")
  )
  tab.click("FA299 and FA329")
  expect tab.texts(css("figure .badge")) == ["Match with gaps"]
  expect tab.texts(css("figure p")) == [
    "No difference in the 7 size groups with data for both.",
    "Doubted reference marks have shortened the range, and FA299 and FA329 have marks beyond it. The plants may differ there.",
  ]

  toggle_rungs(tab, ["300?", "150?"])
  expect tab.texts(css("figure .badge")) == ["Different"] and tab.count(css("figure p")) == 1
  expect not pair_rows(tab).any(row => row.starts_with("FA299 and FA329"))
  expect pair_rows(tab).any(row => row.starts_with("FA409 and FA411 Identical"))
}

test "a doubted top rung unsettles only the pairs with a mark above the range" {
  set_time_limit(120s)
  tab = open_scored(number: 8)
  toggle_rungs(tab, ["2000"])
  expect pair_rows(tab).any(row => row.starts_with("WN204 and WN248 Match with gaps"))
  expect pair_rows(tab).any(row => row.starts_with("WN352 and WN363 Identical"))
}

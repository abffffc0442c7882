// Steps and questions for the page tests to share. Points are in the photograph's pixels.
import csv
import json
import test_tabs { BrowserTab, css, open_blank_tab, open_tab }
import ./gel/gel { Quality }
import ./rules/frame
import ./rules/scoring { Scoring }

pub fn point_at(tab: BrowserTab, x: Int, y: Int) {
  tab.point_at(css("#overlay"), F64(x), F64(y) + 0.5)
}

pub fn click_gel(tab: BrowserTab, x: Int, y: Int) {
  point_at(tab, x, y)
  tab.pointer_down()
  tab.pointer_up()
}

// Clicks a lane's number, which is above its well.
pub fn select_lane(tab: BrowserTab, number: Int) { click_gel(tab, frame.well_middle(number), 24) }

// Leaves the button held.
pub fn begin_drag(tab: BrowserTab, from: (Int, Int), to: (Int, Int)) {
  point_at(tab, from.0, from.1)
  tab.pointer_down()
  point_at(tab, to.0, to.1)
}

pub fn drag_gel(tab: BrowserTab, from: (Int, Int), to: (Int, Int)) {
  begin_drag(tab, from, to)
  tab.pointer_up()
}

pub fn number_in(tab: BrowserTab, selector: Str, attribute: Str) -> F64 {
  tab.attribute(css(selector), attribute)?.to_float() else panic("it has no such number")
}

pub fn lane_names(tab: BrowserTab) -> List<Text> { tab.texts(css(".lane-name")) }

pub fn lane_numbers(tab: BrowserTab) -> List<Text> { tab.texts(css(".lane-number")) }

// Where the selected mark is drawn, as in "translate(108 235)".
pub fn selected_mark(tab: BrowserTab) -> Text? { tab.attribute(css(".mark.selected"), "transform") }

// The warnings in the selected lane's panel.
pub fn lane_alerts(tab: BrowserTab) -> List<Text> { tab.texts(css("aside .alert")) }

// The selected mark's size, and what's said about it.
pub fn band_summary(tab: BrowserTab) -> List<Text> {
  tab.texts(css("[aria-label=Band] :is(h3, p)"))
}

// How far each of the four steps has got.
pub fn statuses(tab: BrowserTab) -> List<Text> { tab.texts(css("[aria-label=Steps] small")) }

// The link that counts the possible duplicates, if there are results.
pub fn headline(tab: BrowserTab) -> List<Text> { tab.texts(css("a[href='#results']")) }

// How green the canvas is at a point of the photograph.
pub fn glow_at(tab: BrowserTab, x: Int, y: Int) -> Int {
  scale = tab.bounding_box(css("#photo")).width / F64(frame.width)
  tab.color_at(css("#photo"), (F64(x) + 0.5) * scale, (F64(y) + 0.5) * scale).g
}

pub fn run_gel(tab: BrowserTab, number: Int, quality: Quality = :typical) {
  tab.click("Another gel")
  tab.type(css("dialog [inputmode]"), "{number}")
  tab.click(quality.label)
  tab.click("Run this gel")
}

// Has the page outline the open run's lanes, find its bands and label its ladders.
pub fn score(tab: BrowserTab) {
  for button in ["Outline all", "Find bands", "Label ladders"] { tab.click(button) }
}

// Opens a gel in a new tab, and scores it.
pub fn open_scored(number: Int = 1, quality: Quality = :typical) -> BrowserTab {
  tab = open_tab("/")
  if number != 1 or quality != :typical { run_gel(tab, number, quality: quality) }
  score(tab)
  tab
}

// Doubts or confirms the marks for some sizes in the ladder that's in this well.
pub fn toggle_rungs(tab: BrowserTab, labels: [Str], well: Int = 7) {
  select_lane(tab, well)
  for label in labels {
    tab.click(label)
    tab.press("u")
  }
}

// The name of the file that a button saves, and its rows, with a bar between cells.
pub fn exported(tab: BrowserTab, button: Str) -> (Text, List<Text>) {
  tab.click(button)
  file = tab.downloads().last() else panic("nothing was saved")
  (file.name, csv.rows(file.text(), ',').map(row => row.join("|")))
}

// All three files, as `exported` gives them.
pub fn files(tab: BrowserTab) -> List<(Text, List<Text>)> {
  ["Export table", "Export pairs", "Export bands and notes"].map(button => exported(tab, button))
}

pub fn start_over(tab: BrowserTab) {
  tab.click("Start over")
  tab.click("Clear this gel")
}

// Opens the first gel with this scoring saved for it, as the page saves one today.
pub fn open_saved(scoring: Scoring) -> BrowserTab {
  tab = open_blank_tab()
  tab.store(:local, "gel-scoring/1/typical", json.encode(scoring))
  tab.visit("/")
  tab
}

pub fn fail_lane(tab: BrowserTab, number: Int) {
  select_lane(tab, number)
  tab.click("This lane failed")
}

pub fn remove_lanes(tab: BrowserTab, numbers: [Int]) {
  for number in numbers {
    select_lane(tab, number)
    tab.click("Remove lane")
  }
}

// The plants that are ticked in the dialog for a rerun.
pub fn ticked(tab: BrowserTab) -> List<Text> { tab.texts(css("dialog label:has(:checked) strong")) }

// Reruns just these plants, and leaves the rerun open.
pub fn rerun_plants(tab: BrowserTab, names: [Str]) {
  tab.click("Rerun plants")
  was = ticked(tab)
  for name in was {
    if not names.has(name) { tab.click(name) }
  }

  for name in names {
    if not was.has(name) { tab.click(name) }
  }

  tab.click("Make the rerun")
}

// Reruns the plants that start ticked, of which there are `count`, and scores the rerun.
pub fn rerun_ticked(tab: BrowserTab, count: Int) {
  tab.click("Rerun plants")
  expect ticked(tab).size == count
  tab.click("Make the rerun")
  score(tab)
}

// Says that lane 19 of the first gel failed, reruns just these plants, and scores the rerun, which
// is left open.
pub fn open_rerun(names: [Str]) -> BrowserTab {
  tab = open_scored()
  fail_lane(tab, 19)
  rerun_plants(tab, names)
  score(tab)
  tab
}

// The plants that start ticked on the first gel.
pub const doubtful_plants: [Str; 8] = [
  "WN122", "WN197", "WN230", "WN316", "WN404", "WN425", "WN436", "WN511",
]

pub fn pair_rows(tab: BrowserTab) -> List<Text> { tab.texts(css("#pairs tbody tr")) }

// The listed pairs that have this evidence, as in "WN275 and WN422", in alphabetical order.
pub fn pairs_called(tab: BrowserTab, evidence: Str) -> List<Text> {
  pair_rows(tab)
    .filter(row => row.contains(evidence))
    .map(row => Text(row.cut_text(" {evidence}").0))
    .sorted()
}

// The warning about lanes to check, and a link in it. It's repeated below the table.
pub fn lane_warning() -> Text { css("[aria-label=Duplicates] .alert") }

pub fn lane_link(label: Str) -> Text { css("[aria-label=Duplicates] .alert button", text: label) }

pub fn table_headings(tab: BrowserTab) -> Text { tab.texts(css("#presence th")).join(" ") }

// The plants' rows of the presence table.
pub fn table_rows(tab: BrowserTab) -> List<Text> {
  tab.texts(css("#presence tbody tr:not(.shares)"))
}

pub fn conflicts(tab: BrowserTab) -> Int { tab.count(css("#presence .conflict")) }

// The line at the foot of the presence table, which has to be its last.
pub fn shares(tab: BrowserTab) -> Text {
  tab.texts(css("#presence tr")).last() else panic("there's no table")
}

// What the page says below the table about unique bands.
pub fn sentences(tab: BrowserTab) -> List<Text> { tab.texts(css("#unique-bands p")) }

// A plant's row in the presence table: its lanes, and its calls from the largest group down.
pub fn row_of(tab: BrowserTab, name: Str) -> Text {
  found = table_rows(tab).first_where(row => row.starts_with("{name} "))
  cells = (found else panic("it has no row")).words().list().filter(cell => cell != "failed")
  "{cells[1]} {cells[2..cells.size - 3].join("")}"
}

// How many of a plant's cells are read out like this, as in "missing, because the lane failed".
pub fn cells_described(tab: BrowserTab, name: Str, description: Str) -> Int {
  tab.count(css("#presence .call[aria-label^=\"{name} at \"][aria-label$=\" bp: {description}\"]"))
}

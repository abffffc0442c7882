import codec
import sha256
import test_tabs { BrowserTab, css }
import ../driving { exported, lane_alerts, open_saved, open_scored, select_lane }
import ../rules/examples { change_lane, ladder_at, lane_at, scoring_of, small_scoring }

with test_tabs

// The small scoring isn't true to the gel that it's opened on, so each lane that worked is flagged.
const ladder_check = "Check reference lane 1."

fn unmarked(count: Int) -> Text {
  "The photograph shows {count} bands with no mark. An unmarked band counts as absent, so if in doubt, mark it as uncertain. {ladder_check}"
}

const ash = unmarked(6)
const birch = unmarked(8)
const cedar = unmarked(10)
const nameless = "The loading sheet has WN197 here, but this lane has no name. {ladder_check}"

test "the presence table is exported with ? for missing data" {
  (name, rows) = exported(open_saved(small_scoring()), "Export table")
  expect name == "gel-1-typical-presence.csv"
  expect rows == [
    "plant|lane|794 bp|400 bp|200 bp|warning",
    "Ash|2|1|1|0|{ash}",
    "Birch|3|1|1|0|{birch}",
    "Cedar|4|1|?|0|{cedar}",
    "Lane 5|5|1|0|1|{nameless}",
    "Elm|6|?|?|?|{ladder_check}",
  ]
}

test "every pair is exported, even those that the page tucks away" {
  (_, rows) = exported(open_saved(small_scoring()), "Export pairs")
  expect rows == [
    "plant A|lane A|plant B|lane B|evidence|shared bands|groups compared|groups missing|warning A|warning B",
    "Ash|2|Birch|3|Identical|2|3|0|{ash}|{birch}",
    "Ash|2|Cedar|4|Match with gaps|1|2|1|{ash}|{cedar}",
    "Birch|3|Cedar|4|Match with gaps|1|2|1|{birch}|{cedar}",
    "Ash|2|Elm|6|Too little data|0|0|3|{ash}|{ladder_check}",
    "Birch|3|Elm|6|Too little data|0|0|3|{birch}|{ladder_check}",
    "Cedar|4|Elm|6|Too little data|0|0|3|{cedar}|{ladder_check}",
    "Lane 5|5|Elm|6|Too little data|0|0|3|{nameless}|{ladder_check}",
  ]
}

test "the bands are exported with their notes, and with no size where they have none" {
  (_, rows) = exported(open_saved(small_scoring()), "Export bands and notes")
  expect rows.size == 11
  expect rows[3] == "Birch|3|302|789|794|certain||{birch}"
  expect rows[5] == "Birch|3|650|||certain; beyond the references||{birch}"
  expect rows[7] == `Cedar|4|400|400|400|uncertain|faint, "maybe" dust|` + cedar
  expect rows[10] == "Elm|6|500|||failed lane||{ladder_check}"
}

test "a whole gel's three files are the same every time, byte for byte" {
  set_time_limit(120s)
  tab = open_scored(number: 30, quality: :tidy)
  for _ in 0..2 { tab.click("Unique") }  // Sorting the table doesn't sort its file.
  for button in ["Export table", "Export pairs", "Export bands and notes"] { tab.click(button) }
  expect tab.downloads().map(file => codec.hex(sha256.sha256(file.body))) == [
    "e27e972c5ecd4eaad3a49c0ab45912b2dbedeaf7919eb1539a7099d3b76f34cd",
    "f60326dc56887cc30812b75653a55576ea0b50da0e15f8a7a36e3823e110d6d8",
    "5486176db0b636fc0352d87a38ef1a08fe58518e254f6d58afbacb4ee5458544",
  ]
}

test "a name can't run as a formula in a spreadsheet" {
  var scoring = small_scoring()
  change_lane(edit scoring, :first, 1, lane => lane.name = "=SUM(A1)")
  (_, rows) = exported(open_saved(scoring), "Export table")
  expect rows[1].contains("SUM(A1)") and not rows[1].starts_with("=")
}

test "a flagged lane is exported with its warning, until it's said to have failed" {
  set_time_limit(120s)
  tab = open_scored()
  select_lane(tab, 19)
  [warning] = lane_alerts(tab) else panic("WN511 is flagged")
  (_, table) = exported(tab, "Export table")
  expect table[0].ends_with(" bp|warning") and table[1..16].all(row => row.ends_with("|"))
  expect table[16] == "WN511|19|0|0|0|0|0|0|0|0|0|0|0|0|1|0|0|{warning}"
  bands = exported(tab, "Export bands and notes").1.filter(row => row.starts_with("WN511|"))
  expect bands.size == 2 and bands.all(row => row.ends_with("|{warning}"))
  tab.click("This lane failed")
  expect exported(tab, "Export table").1[16] == "WN511|19|{"?|".repeat(15)}"
}

// What each lane's panel warns of, by the lane's heading, and which of those are references.
fn warnings_shown(tab: BrowserTab) -> (Map<Text, Text>, List<Text>) {
  var warnings = Map<Text, Text>(), references = List<Text>()
  for _ in 0..tab.count(css(".lane")) {
    tab.press("]")
    lane = tab.texts(css("aside h2"))[0].lower_ascii()
    warning = lane_alerts(tab).first() else continue
    warnings[lane] = warning
    if tab.value("Contains") != "" { references.push(lane) }
  }

  (warnings, references)
}

test "every row that names a plant, in every file, has what the page warns of for it" {
  set_time_limit(120s)

  // Two references are flagged, one of which isn't in use. A third failed, so it isn't.
  var failed = ladder_at(1140)
  failed.is_failed = true
  miscounted = lane_at(412, [100], role: :reference(:mass))
  tab = open_saved(scoring_of(small_scoring().lanes + [miscounted, failed]))
  (warnings, references) = warnings_shown(tab)
  expect references.size == 2 and warnings.size == 6
  checks = references.map(lane => "Check reference {lane}.")

  for kind in Export.all {
    rows = exported(tab, kind.label).1.map(row => row.split('|').list().map(cell => Text(cell)))
    for at, heading in rows[0] {
      side = heading.strip_prefix("lane") else continue
      expect rows[0].has("warning{side}") and rows.size > 1
      column = rows[0].find("warning{side}") else continue
      for row in rows[1..] {
        own = warnings.get("lane {row[at]}").map(warning => "{warning} ") else ""
        expect row[column] == own + checks.join(" ")
      }
    }
  }
}

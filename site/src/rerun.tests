// Reruns from end to end, as she would make them.
import json
import test_tabs { BrowserTab, css, open_blank_tab }
import ./driving {
  cells_described, click_gel, conflicts, doubtful_plants, exported, fail_lane, files, glow_at,
  lane_link, lane_numbers, open_rerun, open_scored, pair_rows, rerun_plants, row_of, run_gel, score,
  select_lane, start_over, table_rows, ticked,
}
import ./gel/examples { scored }
import ./gel/gel { Gel, GelId }
import ./rules/frame { well_middle }

with test_tabs

fn checks(tab: BrowserTab) -> List<Text> { tab.texts(css("[aria-label=Duplicates] .alert button")) }

fn warning_of(tab: BrowserTab, name: Str) -> Text {
  row = exported(tab, "Export table").1.first_where(it => it.starts_with("{name}|"))
  (row else panic("it has no row")).cut_last('|').1 else panic("it has cells")
}

test "rerunning the doubtful plants leaves no gaps, and a renamed lane still joins" {
  set_time_limit(180s)
  tab = open_scored()
  fail_lane(tab, 19)
  tab.click("Rerun plants")
  names = doubtful_plants.map(name => Text(name))
  expect ticked(tab) == names
  tab.click("Make the rerun")
  score(tab)
  expect lane_numbers(tab).join(" ") == "R1 R2 R3 R4 R5 R6 R7 R8 R9 R10 R14 R20"
  expect tab.texts(css(".lane:not(.reference) .lane-name")) == names
  expect tab.is_visible("16 plants in 15 size groups, named by their sizes in base pairs.")
  expect tab.count(css("#presence .missing")) == 0
  expect row_of(tab, "WN511") == "19+R10 001010011100100"
  expect exported(tab, "Export pairs").1[1..] == [
    "WN275|8|WN422|12|Identical|7|15|0||",
    "WN316|9+R5|WN365|10|Identical|8|15|0||",
  ]

  select_lane(tab, 10)
  tab.type("Name", "Tube 8")
  expect row_of(tab, "WN511") == "19+R10 001010011100100" and table_rows(tab).size == 16
}

test "on a rough gel, a rerun tells look-alikes apart and finds a hidden duplicate" {
  set_time_limit(180s)
  tab = open_scored(number: 14, quality: :rough)
  for number in [2, 6] { fail_lane(tab, number) }
  expect pair_rows(tab).any(pair => pair.starts_with("LB322 and LB381 Match with gaps"))
  expect exported(tab, "Export pairs").1.any(row => {
    row.starts_with("LB110|") and row.contains("|LB252|") and row.contains("|Too little data|")
  })

  tab.click("Rerun plants")
  expect ticked(tab).size == 12
  tab.click("Make the rerun")
  score(tab)
  (a, b) = (row_of(tab, "LB322"), row_of(tab, "LB381"))
  sizes = tab.texts(css("#presence th"))[2..].list()
  differences = List.filled_by(15, i => (sizes[i], a[a.size - 15 + i], b[b.size - 15 + i]))
  expect differences.filter(it => it.1 != it.2).map(it => it.0) == ["202"]
  expect not pair_rows(tab).any(pair => pair.starts_with("LB322 and LB381"))
  expect pair_rows(tab).has("LB110 and LB252 Identical 11 0")
  tab.click("This gel is simulated. Check the answer")
  expect tab.texts(css(".key .badge")) == ["Found", "Found", "Found"]
}

test "a smeared lane conflicts with its rerun until it's said to have failed" {
  set_time_limit(180s)
  tab = open_scored()
  smeared = warning_of(tab, "WN511")
  rerun_plants(tab, ["WN511"])
  score(tab)
  expect row_of(tab, "WN511") == "19+R2 00?0?00???00100" and conflicts(tab) == 5
  expect checks(tab) == ["lane 19", "lane R2"]
  expect not smeared.is_empty() and warning_of(tab, "WN511") == "{smeared} The runs disagree."
  tab.click(lane_link("lane 19"))
  tab.click("This lane failed")
  expect row_of(tab, "WN511") == "19+R2 001010011100100" and warning_of(tab, "WN511") == ""
  expect checks(tab) == []
}

test "a rerun settles a faint band, but its absence doesn't overrule one" {
  set_time_limit(180s)
  tab = open_rerun(["WN316"])
  expect row_of(tab, "WN316") == "9+R2 011011110000110"
  expect pair_rows(tab).has("WN316 and WN365 Identical 8 0")
  size = tab.texts(css("#presence th"))[7]
  expect size.to_int() is some(643..=649)
  tab.click("WN316 at {size} bp: present")
  expect tab.texts(css("aside h2")) == ["Lane R2"]
  tab.click("Remove band")
  expect row_of(tab, "WN316") == "9+R2 01101?110000110" and conflicts(tab) == 0
  expect tab.is_visible("WN316 at 646 bp: missing, because the band is uncertain")
  tab.click("Undo")
  expect row_of(tab, "WN316") == "9+R2 011011110000110"
  tab.click("This lane failed")
  expect row_of(tab, "WN316") == "9+R2 01101?110000110"
}

test "when neither of a plant's lanes has data, each of its cells says why" {
  set_time_limit(180s)
  tab = open_scored()
  fail_lane(tab, 19)
  rerun_plants(tab, ["WN511"])
  tab.click("Outline all")
  unscored = "missing, because neither lane has a certain band in a reference range"
  expect cells_described(tab, "WN511", unscored) == 15
  fail_lane(tab, 2)
  expect cells_described(tab, "WN511", "missing, because both lanes failed") == 15
}

test "a rerun lane with no first lane, or in an empty well, is flagged and has the last row" {
  set_time_limit(180s)
  tab = open_rerun(["WN511"])
  tab.click("WN511")
  tab.click("Remove lane")
  expect table_rows(tab).size == 16 and table_rows(tab)[15].starts_with("WN511 R2 ")
  expect checks(tab) == ["lane R2"] and warning_of(tab, "WN511").contains("can't join")
  tab.click("Undo")
  tab.click("Rerun")
  tab.click("Lanes")
  click_gel(tab, well_middle(3), 70)
  expect table_rows(tab).size == 17 and row_of(tab, "WN511") == "19+R2 001010011100100"
  expect table_rows(tab)[16] == "Lane R3 R3 {"? ".repeat(15)}0 15 0" and checks(tab) == ["lane R3"]
}

// Where each of the open run's marks is, and the picture down the middle of its second well.
fn sight(tab: BrowserTab) -> (List<Text>, List<Int>) {
  marks = exported(tab, "Export bands and notes").1
  (marks + lane_numbers(tab), List.filled_by(12, i => glow_at(tab, 132, 200 + 31 * i)))
}

test "older saved work opens and can be rerun, and the rerun is kept, removed and brought back" {
  set_time_limit(240s)
  lanes = scored(Gel(GelId { number: 5, quality: :typical })).lanes
  tab = open_blank_tab()
  tab.store(
    :local,
    "gel-scoring/5/typical",
    json.fill(`{"stet_version":2,"lanes":?,"tolerance":30}`, lanes),
  )
  tab.store(:local, "recent-gels", `{"opened":{"number":5,"quality":"typical"},"changed":[]}`)
  tab.visit("/")
  expect table_rows(tab).size == 16 and row_of(tab, "NT332") == "10 {"?".repeat(15)}"
  before = files(tab)

  rerun_plants(tab, ["NT332"])
  score(tab)
  expect exported(tab, "Export pairs").1.has("NT332|10+R2|NT430|15|Identical|6|15|0||")
  tab.click("NT332 and NT430")
  expect tab.texts(css(".strip-label"))
    == ["NT332, lane 10 (failed)", "NT332, lane R2", "NT430, lane 15"]
  expect tab.count(css(".strip")) == 3
  bands = exported(tab, "Export bands and notes").1
    .filter(row => row.starts_with("NT332|"))
    .map(row => row.split('|').list())
    .map(cells => "{cells[1]} {cells[5]}")
  expect bands
    == List.filled(lanes[9].marks.size, Text("10 failed lane")) + List.filled(6, Text("R2 certain"))

  made = sight(tab)
  tab.reload()
  for number in [1, 5] { run_gel(tab, number) }
  tab.click("Rerun")
  expect sight(tab) == made
  tab.click("Remove rerun")
  tab.click("Cancel")
  expect sight(tab) == made and tab.is_disabled("Undo")
  tab.click("Remove rerun")
  tab.click("Remove the rerun")
  expect files(tab) == before
  tab.click("Undo")
  expect sight(tab) == made
  start_over(tab)
  expect tab.is_visible("Rerun plants") and tab.is_visible("No results yet")
  tab.click("Undo")
  expect sight(tab) == made
}

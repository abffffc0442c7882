import test_tabs { BrowserTab, css, open_tab, wait }
import ../driving {
  click_gel, lane_link, lane_warning, open_saved, open_scored, table_headings, table_rows,
}
import ../rules/examples { ladder_at, lane_at, scoring_of, small_scoring, with_rerun }

with test_tabs

test "the table has each plant's calls and totals, and no row for the reference" {
  tab = open_saved(small_scoring())
  expect table_headings(tab) == "Plant Lane 794 400 200 Present Missing Unique"
  expect table_rows(tab) == [
    "Ash 2 1 1 0 2 0 0",
    "Birch 3 1 1 0 2 0 0",
    "Cedar 4 1 ? 0 1 1 0",
    "Lane 5 5 1 0 1 2 0 0",
    "Elm failed 6 ? ? ? 0 3 0",
  ]
  expect tab.is_visible("5 plants in 3 size groups, named by their sizes in base pairs.")
}

test "a cell says why it's missing, and leads to its band even when the table is sorted" {
  tab = open_saved(small_scoring())
  tab.click("Missing")
  tab.click("Cedar at 400 bp: missing, because the band is uncertain")
  expect tab.value("Name") == "Cedar" and tab.value("Note") == "faint, \"maybe\" dust"
  tab.click("Certain")
  expect table_rows(tab).has("Cedar 4 1 1 0 2 0 0")
}

test "a smeared lane's gaps count as absences until it's said to have failed" {
  tab = open_scored()
  expect table_rows(tab)[15] == "WN511 19 0 0 0 0 0 0 0 0 0 0 0 0 1 0 0 1 0 0"
  expect tab.texts(lane_warning()) == ["Before you rely on these results, check lane 19."]
  tab.click(lane_link("lane 19"))
  tab.click("This lane failed")
  expect tab.count(css("#results .alert")) == 0
  expect table_rows(tab)[15] == "WN511 failed 19 ? ? ? ? ? ? ? ? ? ? ? ? ? ? ? 0 15 0"
}

test "with nothing to show, the page says what's needed" {
  tab = open_tab("/")
  expect tab.has_text(css("#results"), "label a reference lane")
  click_gel(tab, 76, 70)
  tab.click("Find in this lane")
  tab.type("Contains", "100 bp ladder")
  expect tab.has_text(css("#results"), "Mark some bands in a plant's lane")
}

test "every kind of missing data is drawn and read out as missing, and never as an absence" {
  var doubtful = lane_at(244, [101, 300], name: "C"), failed = lane_at(356, [300], name: "E")
  doubtful.set_uncertain(0, true)
  failed.is_failed = true
  tab = open_saved(scoring_of([
    ladder_at(76),
    lane_at(132, [300], name: "A"),
    lane_at(188, [99, 300], name: "B"),
    doubtful,
    lane_at(300, [], name: "D"),
    failed,
  ]))

  expect table_rows(tab)
    == ["A 2 0 1 1 0 0", "B 3 ? 1 1 1 0", "C 4 ? 1 1 1 0", "D 5 ? ? 0 2 0", "E failed 6 ? ? 0 2 0"]
  expect tab.texts(css("#presence .absent")) == ["0"]
  expect tab.texts(css("#presence .present")) == ["1", "1", "1"]
  expect tab.texts(css("#presence .missing")) == ["?", "?", "?", "?", "?", "?"]
  for label in [
    "A at 1990 bp: absent",
    "B at 1990 bp: missing, because a band outside this group is too close to rule out",
    "C at 1990 bp: missing, because the band is uncertain",
    "D at 1990 bp: missing, because the lane has no certain band in the reference range",
    "E at 1990 bp: missing, because the lane failed",
  ] {
    expect tab.is_visible(label)
  }

  expect tab.texts(css(".lane.failed .lane-name")) == ["E"]
}

test "a stray click in an unmarked lane doesn't turn its missing data into absences" {
  tab = open_saved(scoring_of([
    ladder_at(76),
    lane_at(132, [], name: "A"),
    lane_at(188, [300], name: "B"),
  ]))
  expect table_rows(tab)[0] == "A 2 ? 0 1 0"
  tab.click("Bands")
  click_gel(tab, 132, 150)
  expect table_rows(tab)[0] == "A 2 ? ? 0 2 0"
}

// Ash's runs disagree at 200 and 400 bp, Cedar's doubt is settled, and Elm has a lane that worked.
// The last lane is in an empty well.
fn with_second_run() -> BrowserTab {
  open_saved(
    with_rerun(
      small_scoring(),
      [2, 4, 6],
      [
        ladder_at(76, lead: 20),
        lane_at(132, [320, 520], name: "Tube 1"),
        lane_at(188, [320, 420], name: "Tube 2"),
        lane_at(244, [520], name: "Tube 3"),
        lane_at(300, [], name: "Stray"),
      ],
    )
  )
}

fn open_lane(tab: BrowserTab) -> List<Text> {
  tab.texts(css("[role=tab][aria-selected=true], aside :is(h2, h3)"))
}

test "a plant's two lanes share a row whichever run is open, and a conflict stands out" {
  set_time_limit(120s)
  tab = with_second_run()
  for run in ["First run", "Rerun"] {
    tab.click(run)
    expect table_rows(tab) == [
      "Ash 2+R2 1 ? ? 1 2 0",
      "Birch 3 1 1 0 2 0 0",
      "Cedar 4+R3 1 1 0 2 0 0",
      "Lane 5 5 1 0 1 2 0 0",
      "Elm 6+R4 0 0 1 1 0 0",
      "Stray R5 ? ? ? 0 3 0",
    ]
  }

  expect tab.count(css("#presence .conflict")) == 2 and tab.count(css(".legend .conflict")) == 1
  expect tab.texts(lane_warning())[0].ends_with(". The runs disagree about Ash.")
}

test "each link to a lane opens its run, and a cell leads to the lane that has its band" {
  set_time_limit(120s)
  tab = with_second_run()
  why = "missing, because the runs disagree: one lane has this band, and the other lacks it"
  for (link, shown) in [
    ("Ash at 200 bp: {why}", "Rerun, Lane R2, 200 bp"),
    ("its other lane, 2", "First run, Lane 2"),
    ("Stray", "Rerun, Lane R5"),
    ("Ash at 400 bp: {why}", "First run, Lane 2, 400 bp"),
    ("Cedar at 400 bp: present", "Rerun, Lane R3, 400 bp"),
    ("Elm in lane 6, which failed", "First run, Lane 6"),
    ("Elm at 400 bp: absent", "Rerun, Lane R4"),
    (lane_link("lane 3"), "First run, Lane 3"),
    (lane_link("lane R2"), "Rerun, Lane R2"),
  ] {
    tab.click(link)
    expect open_lane(tab).join(", ") == shown
    wait(1s)  // The next link may be scrolled to the same spot.
  }

  expect tab.texts(css("aside .alert.danger"))
    == ["The runs disagree at 400, 200 bp. Check this lane and its other lane, 2."]
}

test "a certain band that's in conflict isn't said to count as present" {
  set_time_limit(120s)
  tab = with_second_run()
  tab.click("Ash at 794 bp: present")
  expect tab.is_visible("Counts as present in the 794 bp group.")
  tab.press("j")
  expect tab.is_visible("Counts as missing data in the 400 bp group.")
}

test "all of a whole gel's columns fit a laptop's window" {
  tab = open_scored()
  tab.resize(1280, 800)
  expect not tab.overflows_horizontally(css("#presence"))
}

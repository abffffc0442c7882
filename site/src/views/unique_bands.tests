// The table's Unique column, and the sentences below it that say who alone carries a band.
import test_tabs { BrowserTab, css }
import ../driving {
  doubtful_plants, fail_lane, open_rerun, open_saved, open_scored, remove_lanes, rerun_ticked,
  sentences, shares, table_rows, toggle_rungs,
}
import ../rules/examples { ladder_at, lane_at, scoring_of, with_rerun }
import ../rules/frame { plant_wells }

with test_tabs

expect bands([175]) == "175 bp band"
expect bands([361, 313]) == "361 and 313 bp bands"
expect bands([1170, 747, 559]) == "1170, 747 and 559 bp bands"

test "the sentences keep to lane order, and follow a change of name" {
  tab = open_saved(scoring_of([
    ladder_at(76),
    lane_at(132, [300, 600], name: "Yew"),
    lane_at(188, [300], name: "Oak"),
    lane_at(244, [200, 300, 400]),
  ]))

  for heading in ["Plant", "Unique", "Unique"] {
    tab.click(heading)
    expect sentences(tab)
      == ["Only Yew has the 100 bp band.", "Only Lane 4 has the 1200 and 400 bp bands."]
  }

  tab.click("Yew")
  tab.type("Name", "Ash")
  tab.press("enter")
  expect sentences(tab)[0] == "Only Ash has the 100 bp band."
}

test "a lane that's said to have failed no longer lacks a band, and the page says how that counts" {
  tab = open_saved(scoring_of([
    ladder_at(76),
    lane_at(132, [300, 400], name: "Ash"),
    lane_at(188, [300], name: "Birch"),
    lane_at(244, [300], name: "Cedar"),
  ]))

  expect sentences(tab) == ["Only Ash has the 400 bp band."] and shares(tab) == "Share 100% 33%"
  expect tab.count(css("#gaps-note")) == 0
  tab.click("Cedar")
  tab.click("This lane failed")
  expect sentences(tab)
    == ["Ash may be the only plant with the 400 bp band, but data is missing for Cedar."]
  expect shares(tab) == "Share 100% 50%"
  expect tab.has_text(css("#gaps-note"), "isn't counted as unique while any plant has a ?")
}

// Both of Ash's lanes have 1200 bp, and Birch's disagree at 400 bp.
test "a plant's two lanes count once, a conflict is missing data, and a stray lane comes last" {
  set_time_limit(120s)
  first = scoring_of([
    ladder_at(76),
    lane_at(132, [200, 300, 400], name: "Ash"),
    lane_at(188, [300], name: "Birch"),
    lane_at(524, [300, 500], name: "Cedar"),
  ])

  tab = open_saved(
    with_rerun(
      first,
      [2, 3],
      [
        ladder_at(76),
        lane_at(132, [200, 300, 400]),
        lane_at(188, [300, 400]),
        lane_at(244, [100, 300], name: "Stray"),
      ],
    )
  )

  for run in ["First run", "Rerun"] {
    tab.click(run)
    expect shares(tab) == "Share 25% 25% 100% 33% 25%"
    expect sentences(tab) == [
      "Only Ash has the 1200 bp band.",
      "Only Cedar has the 200 bp band.",
      "Only Stray has the 2000 bp band.",
      "Ash may be the only plant with the 400 bp band, but data is missing for Birch.",
    ]
  }
}

// Yew is uncertain at 1200 and 200 bp, and Oak at 200 and 100. Two plants have 400 bp.
test "what may be unique follows what is, in lane order and from the largest down" {
  var yew = lane_at(132, [200, 300, 400, 500, 600], name: "Yew")
  var oak = lane_at(188, [300, 400, 500, 600], name: "Oak")
  for at in [0, 3] { yew.set_uncertain(at, true) }
  for at in [2, 3] { oak.set_uncertain(at, true) }
  ash = lane_at(244, [100, 200, 300, 500], name: "Ash")
  tab = open_saved(scoring_of([ladder_at(76), yew, oak, ash]))
  for heading in ["Plant", "Plant"] {
    tab.click(heading)
    expect sentences(tab) == [
      "Only Ash has the 2000 bp band.",
      "Yew may be the only plant with the 100 bp band, but data is missing for Oak.",
      "Ash may be the only plant with the 1200 bp band, but data is missing for Yew.",
      "Ash may be the only plant with the 200 bp band, but data is missing for Yew and Oak.",
    ]
  }
}

test "with one plant there's nothing to say, even if it has missing data" {
  var doubtful = lane_at(132, [300, 400])
  doubtful.set_uncertain(1, true)
  tab = open_saved(scoring_of([ladder_at(76), doubtful]))
  expect sentences(tab) == [] and tab.count(css("#gaps-note")) == 0
  expect tab.count(css("#results .alert")) == 1
}

test "a long name wraps on a phone" {
  tab = open_saved(scoring_of([
    ladder_at(76),
    lane_at(132, [300, 400], name: "W".repeat(60)),
    lane_at(188, [300]),
  ]))

  tab.resize(390, 800)
  expect not tab.overflows_horizontally(css("#unique-bands"))
  expect not tab.overflows_horizontally(css("html"))
}

test "Unique counts the bands that every other plant is known to lack, and sorts" {
  var doubtful = lane_at(244, [300, 500], name: "C")
  doubtful.set_uncertain(1, true)
  tab = open_saved(scoring_of([
    ladder_at(76),
    lane_at(132, [200, 300], name: "A"),
    lane_at(188, [300, 400, 500, 600], name: "B"),
    doubtful,
  ]))

  (a, b, c) = ("A 2 1 1 0 0 0 2 0 1", "B 3 0 1 1 1 1 4 0 2", "C 4 0 1 0 ? 0 1 1 0")
  expect table_rows(tab) == [a, b, c]
  for order in [[c, a, b], [b, a, c], [a, b, c]] {
    tab.click("Unique")
    expect table_rows(tab) == order.map(row => Text(row))
  }

  tab.click("C at 200 bp: missing, because the band is uncertain")
  tab.click("Remove band")
  expect table_rows(tab)[1] == "B 3 0 1 1 1 1 4 0 3"
}

// Each row's plant and its Unique, from the top down.
fn uniques(tab: BrowserTab) -> List<Text> {
  table_rows(tab).map(row => {
    cells = row.words().list()
    "{cells[0]} {cells[cells.size - 1]}"
  })
}

test "one plant of sixteen has a band of its own" {
  set_time_limit(120s)
  tab = open_scored(number: 30, quality: :tidy)
  expect uniques(tab).size == 16
  expect uniques(tab).filter(row => not row.ends_with(" 0")) == ["FA216 1"]
  expect sentences(tab) == ["Only FA216 has the 175 bp band."]
  for _ in 0..2 { tab.click("Unique") }
  expect uniques(tab)[0] == "FA216 1"
}

test "removing the one unique band leaves none, and Undo brings it back" {
  set_time_limit(120s)
  tab = open_scored(number: 30, quality: :tidy)
  tab.click("FA216 at 175 bp: present")
  tab.click("Remove band")
  expect tab.is_visible("16 plants in 14 size groups, named by their sizes in base pairs.")
  expect uniques(tab).count(row => row.ends_with(" 0")) == 16
  expect sentences(tab) == ["No plant has a band of its own."]
  tab.click("Undo")
  expect sentences(tab) == ["Only FA216 has the 175 bp band."]
}

test "each of two plants has unique bands, and one that's left alone has none" {
  set_time_limit(180s)
  tab = open_scored(number: 30, quality: :tidy)
  remove_lanes(tab, plant_wells[2..])
  expect uniques(tab) == ["FA110 2", "FA113 4"]
  expect sentences(tab) == [
    "Only FA110 has the 361 and 313 bp bands.",
    "Only FA113 has the 1170, 747, 559 and 268 bp bands.",
  ]

  remove_lanes(tab, [3])
  expect uniques(tab) == ["FA110 0"] and sentences(tab) == []
}

test "once a rerun has filled every gap, a band of its own is denied with either run open" {
  set_time_limit(180s)
  tab = open_rerun(doubtful_plants)
  for run in ["Rerun", "First run"] {
    tab.click(run)
    expect sentences(tab) == ["No plant has a band of its own."]
  }
}

test "removing three plants leaves three with a band of their own, in lane order" {
  set_time_limit(180s)
  tab = open_rerun(doubtful_plants)
  tab.click("First run")
  remove_lanes(tab, [4, 10, 16])
  expect uniques(tab).size == 13
  for button in ["First run", "Plant", "Plant", "Rerun", "Unique", "Unique", "Present"] {
    tab.click(button)
    expect sentences(tab) == [
      "Only WN197 has the 310 bp band.",
      "Only WN316 has the 1158 bp band.",
      "Only WN404 has the 175 bp band.",
    ]
  }
}

test "a plant may have a band of its own while a lane has failed, and a rerun shows that it does" {
  set_time_limit(180s)
  tab = open_scored(number: 109)
  fail_lane(tab, 2)
  expect sentences(tab)
    == ["ST496 may be the only plant with the 416 bp band, but data is missing for ST145."]
  expect tab.texts(css("#presence tr"))
    .any(row => row.starts_with("ST496 ") and row.ends_with(" 0"))
  rerun_ticked(tab, 4)
  expect sentences(tab) == ["Only ST496 has the 416 bp band."]
}

test "every plant with a gap is named, and a band of its own is denied only when there's no gap" {
  set_time_limit(180s)
  tab = open_scored(number: 30, quality: :tidy)
  for number in [9, 2, 3] { fail_lane(tab, number) }
  expect sentences(tab) == [
    "FA216 may be the only plant with the 175 bp band, but data is missing for FA110, FA113 and FA258.",
  ]

  for _ in 0..3 { tab.click("Undo") }
  tab.click("FA216 at 175 bp: present")
  tab.click("Uncertain")
  expect sentences(tab) == ["No plant is known to have a band of its own."]
  tab.click("Remove band")
  expect sentences(tab) == ["No plant has a band of its own."]
}

test "a flagged lane's warning is repeated just above the sentences, until it's said to have failed" {
  set_time_limit(180s)
  tab = open_scored(number: 44)
  warning = css(".alert:has(+ #unique-bands)")
  expect sentences(tab) == ["Only FA308 has the 425 bp band.", "Only FA398 has the 201 bp band."]
  expect tab.texts(warning) == ["Before you rely on these results, check lane 18."]
  tab.click(css(".alert:has(+ #unique-bands) button"))
  tab.click("This lane failed")
  expect tab.count(warning) == 0
    and sentences(tab) == [
      "FA308 may be the only plant with the 425 bp band, but data is missing for FA421.",
      "FA398 may be the only plant with the 201 bp band, but data is missing for FA421.",
    ]

  rerun_ticked(tab, 7)
  expect sentences(tab) == ["Only FA398 has the 201 bp band."]
}

test "a band of its own isn't denied while a doubted ladder mark leaves it beyond the range" {
  set_time_limit(120s)
  tab = open_scored(number: 30, quality: :tidy)
  toggle_rungs(tab, ["200", "100"])
  expect tab.count(css("#presence .missing")) == 0
  expect sentences(tab) == ["No plant is known to have a band of its own."]
}

import test_tabs { css }
import ../driving { open_saved, sentences, shares }
import ../rules/examples { ladder_at, lane_at, scoring_of, with_rerun }

with test_tabs

expect bands([175]) == "175 bp band"
expect bands([361, 313]) == "361 and 313 bp bands"
expect bands([1170, 747, 559]) == "1170, 747 and 559 bp bands"

test "the sentences keep to lane order, and follow a change of name" {
  tab = open_saved(scoring_of([
    ladder_at(76),
    lane_at(132, [300, 600], name: "Yew"),
    lane_at(188, [300], name: "Oak"),
    lane_at(244, [200, 300, 400]),
  ]))

  for heading in ["Plant", "Unique", "Unique"] {
    tab.click(heading)
    expect sentences(tab)
      == ["Only Yew has the 100 bp band.", "Only Lane 4 has the 1200 and 400 bp bands."]
  }

  tab.click("Yew")
  tab.type("Name", "Ash")
  tab.press("enter")
  expect sentences(tab)[0] == "Only Ash has the 100 bp band."
}

test "a lane that's said to have failed no longer lacks a band, and the page says how that counts" {
  tab = open_saved(scoring_of([
    ladder_at(76),
    lane_at(132, [300, 400], name: "Ash"),
    lane_at(188, [300], name: "Birch"),
    lane_at(244, [300], name: "Cedar"),
  ]))

  expect sentences(tab) == ["Only Ash has the 400 bp band."] and shares(tab) == "Share 100% 33%"
  expect tab.count(css("#gaps-note")) == 0
  tab.click("Cedar")
  tab.click("This lane failed")
  expect sentences(tab)
    == ["Ash may be the only plant with the 400 bp band, but data is missing for Cedar."]
  expect shares(tab) == "Share 100% 50%"
  expect tab.has_text(css("#gaps-note"), "isn't counted as unique while any plant has a ?")
}

// Both of Ash's lanes have 1200 bp, and Birch's disagree at 400 bp.
test "a plant's two lanes count once, a conflict is missing data, and a stray lane comes last" {
  set_time_limit(120s)
  first = scoring_of([
    ladder_at(76),
    lane_at(132, [200, 300, 400], name: "Ash"),
    lane_at(188, [300], name: "Birch"),
    lane_at(524, [300, 500], name: "Cedar"),
  ])

  tab = open_saved(
    with_rerun(
      first,
      [2, 3],
      [
        ladder_at(76),
        lane_at(132, [200, 300, 400]),
        lane_at(188, [300, 400]),
        lane_at(244, [100, 300], name: "Stray"),
      ],
    )
  )

  for run in ["First run", "Rerun"] {
    tab.click(run)
    expect shares(tab) == "Share 25% 25% 100% 33% 25%"
    expect sentences(tab) == [
      "Only Ash has the 1200 bp band.",
      "Only Cedar has the 200 bp band.",
      "Only Stray has the 2000 bp band.",
      "Ash may be the only plant with the 400 bp band, but data is missing for Birch.",
    ]
  }
}

// Yew is uncertain at 1200 and 200 bp, and Oak at 200 and 100. Two plants have 400 bp.
test "what may be unique follows what is, in lane order and from the largest down" {
  var yew = lane_at(132, [200, 300, 400, 500, 600], name: "Yew")
  var oak = lane_at(188, [300, 400, 500, 600], name: "Oak")
  for at in [0, 3] { yew.set_uncertain(at, true) }
  for at in [2, 3] { oak.set_uncertain(at, true) }
  ash = lane_at(244, [100, 200, 300, 500], name: "Ash")
  tab = open_saved(scoring_of([ladder_at(76), yew, oak, ash]))
  for heading in ["Plant", "Plant"] {
    tab.click(heading)
    expect sentences(tab) == [
      "Only Ash has the 2000 bp band.",
      "Yew may be the only plant with the 100 bp band, but data is missing for Oak.",
      "Ash may be the only plant with the 1200 bp band, but data is missing for Yew.",
      "Ash may be the only plant with the 200 bp band, but data is missing for Yew and Oak.",
    ]
  }
}

test "with one plant there's nothing to say, even if it has missing data" {
  var doubtful = lane_at(132, [300, 400])
  doubtful.set_uncertain(1, true)
  tab = open_saved(scoring_of([ladder_at(76), doubtful]))
  expect sentences(tab) == [] and tab.count(css("#gaps-note")) == 0
  expect tab.count(css("#results .alert")) == 1
}

test "a long name wraps on a phone" {
  tab = open_saved(scoring_of([
    ladder_at(76),
    lane_at(132, [300, 400], name: "W".repeat(60)),
    lane_at(188, [300]),
  ]))

  tab.resize(390, 800)
  expect not tab.overflows_horizontally(css("#unique-bands"))
  expect not tab.overflows_horizontally(css("html"))
}

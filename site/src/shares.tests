// The shares at the foot of the presence table.
import test_tabs { css }
import ./driving { doubtful_plants, open_rerun, open_saved, open_scored, remove_lanes, shares }
import ./rules/examples { ladder_at, lane_at, scoring_of, small_scoring }
import ./rules/frame { plant_wells }

with test_tabs

test "the shares leave out missing data, and stay at the foot in every order" {
  tab = open_saved(small_scoring())
  expect shares(tab) == "Share 100% 67% 25%"
  for heading in ["Plant", "Plant", "Lane", "Lane", "Present", "Present", "Missing", "Missing"] {
    tab.click(heading)
    expect shares(tab) == "Share 100% 67% 25%"
  }
}

test "a group that no plant has data for has no share" {
  var doubtful = lane_at(132, [300, 400])
  doubtful.set_uncertain(1, true)
  expect shares(open_saved(scoring_of([ladder_at(76), doubtful]))) == "Share 100% ?"
}

test "the shares follow the table as it's sorted, and as bands and plants are removed" {
  set_time_limit(180s)
  tab = open_scored(number: 30, quality: :tidy)
  first_shares = "Share 25% 75% 100% 19% 38% 44% 44% 100% 31% 38% 56% 56% 100% 25%"
  expect shares(tab) == "{first_shares} 6%"
  for _ in 0..2 { tab.click("Unique") }
  expect shares(tab) == "{first_shares} 6%"

  tab.click("FA216 at 175 bp: present")
  tab.click("Remove band")
  expect shares(tab) == first_shares
  tab.click("Undo")
  expect shares(tab) == "{first_shares} 6%"

  remove_lanes(tab, plant_wells[2..])
  expect shares(tab) == "Share 50% 100% 50% 100% 50% 100% 50% 50% 50% 100%"
  remove_lanes(tab, [3])
  expect shares(tab) == "Share{" 100%".repeat(6)}"
}

test "a rerun's plants count once, with either run open and in any order" {
  set_time_limit(180s)
  tab = open_rerun(doubtful_plants)
  for run in ["Rerun", "First run"] {
    tab.click(run)
    expect shares(tab) == "Share 44% 13% 100% 19% 50% 69% 38% 100% 44% 31% 13% 56% 100% 75% 13%"
  }

  remove_lanes(tab, [4, 10, 16])
  for button in ["First run", "Plant", "Plant", "Rerun", "Unique", "Unique", "Present"] {
    tab.click(button)
    expect shares(tab) == "Share 46% 8% 100% 23% 46% 62% 38% 100% 46% 38% 8% 62% 100% 69% 8%"
  }
}

test "on a phone, the shares scroll with their groups, and the word stays with the names" {
  set_time_limit(120s)
  tab = open_scored(number: 30, quality: :tidy)
  tab.resize(390, 800)
  tab.hover(css(".legend .absent"))
  tab.scroll_by(css("#presence"), 650.0, 0.0)
  group = tab.bounding_box(css("#presence th", text: "175"))
  share = tab.bounding_box(css(".shares td:nth-child(17)"))
  expect tab.texts(css(".shares td:nth-child(17)")) == ["6%"]
  expect share.x == group.x and share.width == group.width and share.x + share.width <= 390.0

  word = tab.bounding_box(css(".shares td", text: "Share"))
  expect word.x == tab.bounding_box(css("#presence td", text: "FA444")).x
  expect word.x >= 0.0 and word.x + word.width <= share.x
  expect not tab.overflows_horizontally(css(".shares td:nth-child(15)"))
  expect not tab.overflows_horizontally(css("html"))
}

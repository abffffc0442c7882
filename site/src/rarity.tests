// Shares and unique bands from end to end. These are the six cases that were asked for.
import codec
import sha256
import test_tabs { BrowserTab, css }
import ./driving {
  doubtful_plants, open_rerun, open_scored, remove_lanes, sentences, shares, table_rows,
}
import ./rules/frame { plant_wells }

with test_tabs

const first_shares = "Share 25% 75% 100% 19% 38% 44% 44% 100% 31% 38% 56% 56% 100% 25%"

// Each row's plant and its Unique, from the top down.
fn uniques(tab: BrowserTab) -> List<Text> {
  table_rows(tab).map(row => {
    cells = row.words().list()
    "{cells[0]} {cells[cells.size - 1]}"
  })
}

test "one plant of sixteen has a band of its own, and the files are as they were" {
  set_time_limit(120s)
  tab = open_scored(number: 30, quality: :tidy)
  expect shares(tab) == "{first_shares} 6%" and uniques(tab).size == 16
  expect uniques(tab).filter(row => not row.ends_with(" 0")) == ["FA216 1"]
  expect sentences(tab) == ["Only FA216 has the 175 bp band."]
  for _ in 0..2 { tab.click("Unique") }
  expect uniques(tab)[0] == "FA216 1" and shares(tab) == "{first_shares} 6%"

  // These are the digests of the files that the page saved before it had shares.
  for button in ["Export table", "Export pairs", "Export bands and notes"] { tab.click(button) }
  expect tab.downloads().map(file => codec.hex(sha256.sha256(file.body))) == [
    "e27e972c5ecd4eaad3a49c0ab45912b2dbedeaf7919eb1539a7099d3b76f34cd",
    "f60326dc56887cc30812b75653a55576ea0b50da0e15f8a7a36e3823e110d6d8",
    "5486176db0b636fc0352d87a38ef1a08fe58518e254f6d58afbacb4ee5458544",
  ]
}

test "removing the one unique band leaves none, and Undo brings it back" {
  set_time_limit(120s)
  tab = open_scored(number: 30, quality: :tidy)
  tab.click("FA216 at 175 bp: present")
  tab.click("Remove band")
  expect tab.is_visible("16 plants in 14 size groups, named by their sizes in base pairs.")
  expect shares(tab) == first_shares and uniques(tab).count(row => row.ends_with(" 0")) == 16
  expect sentences(tab) == ["No plant has a band of its own."]
  tab.click("Undo")
  expect shares(tab) == "{first_shares} 6%"
  expect sentences(tab) == ["Only FA216 has the 175 bp band."]
}

test "each of two plants has unique bands, and one that's left alone has none" {
  set_time_limit(180s)
  tab = open_scored(number: 30, quality: :tidy)
  remove_lanes(tab, plant_wells[2..])
  expect shares(tab) == "Share 50% 100% 50% 100% 50% 100% 50% 50% 50% 100%"
  expect uniques(tab) == ["FA110 2", "FA113 4"]
  expect sentences(tab) == [
    "Only FA110 has the 361 and 313 bp bands.",
    "Only FA113 has the 1170, 747, 559 and 268 bp bands.",
  ]

  remove_lanes(tab, [3])
  expect shares(tab) == "Share{" 100%".repeat(6)}"
  expect uniques(tab) == ["FA110 0"] and sentences(tab) == []
}

test "a rerun's plants count once, with either run open" {
  set_time_limit(180s)
  tab = open_rerun(doubtful_plants)
  for run in ["Rerun", "First run"] {
    tab.click(run)
    expect shares(tab) == "Share 44% 13% 100% 19% 50% 69% 38% 100% 44% 31% 13% 56% 100% 75% 13%"
    expect sentences(tab) == ["No plant has a band of its own."]
  }
}

test "removing three plants leaves three with a band of their own, in lane order" {
  set_time_limit(180s)
  tab = open_rerun(doubtful_plants)
  tab.click("First run")
  remove_lanes(tab, [4, 10, 16])
  expect uniques(tab).size == 13
  for button in ["First run", "Plant", "Plant", "Rerun", "Unique", "Unique", "Present"] {
    tab.click(button)
    expect shares(tab) == "Share 46% 8% 100% 23% 46% 62% 38% 100% 46% 38% 8% 62% 100% 69% 8%"
    expect sentences(tab) == [
      "Only WN197 has the 310 bp band.",
      "Only WN316 has the 1158 bp band.",
      "Only WN404 has the 175 bp band.",
    ]
  }
}

test "on a phone, the shares scroll with their groups, and the word stays with the names" {
  set_time_limit(120s)
  tab = open_scored(number: 30, quality: :tidy)
  tab.resize(390, 800)
  tab.hover(css(".legend .absent"))
  tab.scroll_by(css("#presence"), 650.0, 0.0)
  group = tab.bounding_box(css("#presence th", text: "175"))
  share = tab.bounding_box(css(".shares td:nth-child(17)"))
  expect tab.texts(css(".shares td:nth-child(17)")) == ["6%"]
  expect share.x == group.x and share.width == group.width and share.x + share.width <= 390.0

  word = tab.bounding_box(css(".shares td", text: "Share"))
  expect word.x == tab.bounding_box(css("#presence td", text: "FA444")).x
  expect word.x >= 0.0 and word.x + word.width <= share.x
  expect not tab.overflows_horizontally(css(".shares td:nth-child(15)"))
  expect not tab.overflows_horizontally(css("html"))
}

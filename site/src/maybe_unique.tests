// What's said below the table while data is missing, from end to end.
import test_tabs { css }
import ./driving { fail_lane, open_scored, rerun_ticked, sentences, toggle_rungs }

with test_tabs

test "a plant may have a band of its own while a lane has failed, and a rerun shows that it does" {
  set_time_limit(180s)
  tab = open_scored(number: 109)
  fail_lane(tab, 2)
  expect sentences(tab)
    == ["ST496 may be the only plant with the 416 bp band, but data is missing for ST145."]
  expect tab.texts(css("#presence tr"))
    .any(row => row.starts_with("ST496 ") and row.ends_with(" 0"))
  rerun_ticked(tab, 4)
  expect sentences(tab) == ["Only ST496 has the 416 bp band."]
}

test "every plant with a gap is named, and a band of its own is denied only when there's no gap" {
  set_time_limit(180s)
  tab = open_scored(number: 30, quality: :tidy)
  for number in [9, 2, 3] { fail_lane(tab, number) }
  expect sentences(tab) == [
    "FA216 may be the only plant with the 175 bp band, but data is missing for FA110, FA113 and FA258.",
  ]

  for _ in 0..3 { tab.click("Undo") }
  tab.click("FA216 at 175 bp: present")
  tab.click("Uncertain")
  expect sentences(tab) == ["No plant is known to have a band of its own."]
  tab.click("Remove band")
  expect sentences(tab) == ["No plant has a band of its own."]
}

test "a flagged lane's warning is repeated just above the sentences, until it's said to have failed" {
  set_time_limit(180s)
  tab = open_scored(number: 44)
  warning = css(".alert:has(+ #unique-bands)")
  expect sentences(tab) == ["Only FA308 has the 425 bp band.", "Only FA398 has the 201 bp band."]
  expect tab.texts(warning) == ["Before you rely on these results, check lane 18."]
  tab.click(css(".alert:has(+ #unique-bands) button"))
  tab.click("This lane failed")
  expect tab.count(warning) == 0
    and sentences(tab) == [
      "FA308 may be the only plant with the 425 bp band, but data is missing for FA421.",
      "FA398 may be the only plant with the 201 bp band, but data is missing for FA421.",
    ]

  rerun_ticked(tab, 7)
  expect sentences(tab) == ["Only FA398 has the 201 bp band."]
}

test "a band of its own isn't denied while a doubted ladder mark leaves it beyond the range" {
  set_time_limit(120s)
  tab = open_scored(number: 30, quality: :tidy)
  toggle_rungs(tab, ["200", "100"])
  expect tab.count(css("#presence .missing")) == 0
  expect sentences(tab) == ["No plant is known to have a band of its own."]
}

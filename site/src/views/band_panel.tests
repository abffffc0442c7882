import test_tabs { BrowserTab, css, open_tab }
import ../driving { band_summary, click_gel, number_in }

with test_tabs

// The first ladder and the first plant, with their bands found.
fn two_lanes() -> BrowserTab {
  tab = open_tab("/")
  click_gel(tab, 76, 70)
  tab.click("Find in this lane")
  tab.type("Contains", "100 bp ladder")
  click_gel(tab, 132, 70)
  tab.click("Find in this lane")
  tab.click("Bands")
  tab
}

test "a faint band is annotated and confirmed, and keeps its note" {
  tab = two_lanes()
  tab.click("193?")
  expect band_summary(tab) == ["193 bp", "Counts as missing data in the 193 bp group."]
  tab.type("Note", "Seen again on a rerun")
  tab.click("Certain")
  expect band_summary(tab) == ["193 bp", "Counts as present in the 193 bp group."]
  tab.click("221")
  expect tab.value("Note") == "" and tab.count(css(".noted")) == 1
  tab.reload()
  tab.click("Bands")
  click_gel(tab, 132, 500)
  expect tab.value("Note") == "Seen again on a rerun"
}

test "a band beyond either end of the references gets no size" {
  tab = two_lanes()
  click_gel(tab, 132, 120)
  expect band_summary(tab) == ["No size", "It's above the largest reference, 1500 bp."]
  click_gel(tab, 132, 700)
  expect band_summary(tab) == ["No size", "It's below the smallest reference, 100 bp."]
}

test "a failed lane's bands lose their sizes, and get them back" {
  tab = two_lanes()
  tab.click("986")
  tab.click("This lane failed")
  expect band_summary(tab) == ["No size", "The lane failed, so it's all missing data."]
  tab.click("This lane failed")
  expect band_summary(tab)[0] == "986 bp"
}

test "a band is nudged, and removing it leaves its lane selected" {
  tab = two_lanes()
  tab.click("986")
  tab.click("Move up")
  tab.click("Move up")
  expect band_summary(tab)[0] == "1000 bp"
  tab.click("Move down")
  expect number_in(tab, ".trace .selected", "x1") == 234.0
  tab.click("Remove band")
  expect tab.texts(css(".band"))[0] == "732"
    and tab.is_visible("Lane 2")
    and band_summary(tab) == []
}

test "the enlargement has the selected band in its middle" {
  tab = two_lanes()
  tab.click("986")
  loupe = css(".loupe canvas")
  box = tab.bounding_box(loupe)
  expect tab.color_at(loupe, box.width / 2.0, box.height / 2.0).g > 180
  expect tab.color_at(loupe, box.width / 2.0, 2.0).g < 80
}

import test_tabs { BrowserTab, css }
import ../driving { click_gel, open_scored, select_lane }

with test_tabs

fn outcomes(tab: BrowserTab) -> List<Text> { tab.texts(css(".key :is(.badge, strong)")) }

test "the answer follows the scoring, whatever the lanes are called" {
  tab = open_scored()
  expect outcomes(tab) == []
  tab.click("This gel is simulated. Check the answer")
  expect outcomes(tab) == ["Found", "WN275 and WN422.", "Found", "WN316 and WN365."]

  // Taking WN316's faint band for an absence tells it from its duplicate.
  click_gel(tab, 524, 319)
  tab.click("Remove band")
  select_lane(tab, 8)
  tab.type("Name", "Renamed")
  tab.click("This lane failed")
  expect outcomes(tab) == ["Hidden", "WN275 and WN422.", "Missed", "WN316 and WN365."]
}

test "doubting the bands that tell two plants apart makes them look alike" {
  tab = open_scored()
  tab.click("This gel is simulated. Check the answer")
  tab.click("WN122 at 363 bp: present")
  tab.click("Uncertain")
  tab.click("WN151 at 1346 bp: present")
  tab.click("Uncertain")
  tab.click("WN151 at 175 bp: present")
  tab.click("Uncertain")
  expect outcomes(tab)[4..].has("WN122 and WN151.") and outcomes(tab)[4] == "Look-alike"
}

import test_tabs { open_tab }
import ./driving { glow_at }

with test_tabs

test "the photograph glows where the first ladder has its 500 bp band" {
  tab = open_tab("/")
  expect glow_at(tab, 76, 341) > 200 and glow_at(tab, 76, 360) < 60
}

test "more exposure brings up a faint band, and a negative shows bands as dark" {
  tab = open_tab("/")
  faint = glow_at(tab, 132, 500)
  tab.type("Exposure", "2")
  expect glow_at(tab, 132, 500) > 2 * faint
  tab.click("Negative")
  expect glow_at(tab, 76, 341) < 30 and glow_at(tab, 20, 700) > 180
}

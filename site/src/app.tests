import test_tabs { css, open_tab }
import ./driving { glow_at, open_scored }

with test_tabs

test "the photograph glows where the first ladder has its 500 bp band" {
  tab = open_tab("/")
  expect glow_at(tab, 76, 341) > 200 and glow_at(tab, 76, 360) < 60
}

test "more exposure brings up a faint band, and a negative shows bands as dark" {
  tab = open_tab("/")
  faint = glow_at(tab, 132, 500)
  tab.type("Exposure", "2")
  expect glow_at(tab, 132, 500) > 2 * faint
  tab.click("Negative")
  expect glow_at(tab, 76, 341) < 30 and glow_at(tab, 20, 700) > 180
}

test "the page fits a phone, before and after it has results" {
  tab = open_tab("/")
  tab.resize(390, 800)
  for button in ["Outline all", "Find bands", "Label ladders", "Next doubt"] {
    expect not tab.overflows_horizontally(css("html"))
    tab.click(button)
  }

  expect not tab.overflows_horizontally(css("html"))
}

test "random use of a scored gel breaks nothing" {
  set_time_limit(180s)
  tab = open_scored()
  tab.set_frame_rate(4)
  tab.run_random_steps(40)
}

import test_tabs { css, open_tab }

with test_tabs

test "the photograph glows at the lower wall of a well" {
  tab = open_tab("/")
  expect tab.color_at(css("#photo"), 76.0, 76.0).g > tab.color_at(css("#photo"), 76.0, 100.0).g
}

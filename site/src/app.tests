import test_tabs { open_tab }
import ./driving { glow_at }

with test_tabs

test "the photograph glows where the first ladder has its 500 bp band" {
  tab = open_tab("/")
  expect glow_at(tab, 76, 341) > 200 and glow_at(tab, 76, 360) < 60
}

import test_tabs { css, open_tab, wait }

with test_tabs

test "the voyage starts with a white berg in the middle of dark water" {
  tab = open_tab("/")
  wait(100ms)
  water = tab.color_at(css("#sea"), 100.0, 400.0)
  expect water.b > water.r + 30 and water.r < 90
  expect tab.color_at(css("#sea"), 630.0, 370.0).r > 200
}

import test_tabs { css, open_tab, wait }

with test_tabs

test "the voyage starts on dark water, north of the white ice shelf" {
  tab = open_tab("/")
  wait(100ms)
  water = tab.color_at(css("#sea"), 100.0, 400.0)
  expect water.b > water.r + 30 and water.r < 90
}

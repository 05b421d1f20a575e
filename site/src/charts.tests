import test_tabs { TestColor, wait }
import ./helpers { color_on_chart, set_sail, text_of }

with test_tabs

test "the chart shows the berg, an eddy and the anchorage where they are, and the way to port" {
  set_time_limit(120s)
  tab = set_sail()
  wait(300ms)
  expect color_on_chart(tab, "#inset-chart", 1500.0, 5200.0)
    == TestColor { r: 255, g: 255, b: 255, a: 255 }
  eddy = color_on_chart(tab, "#inset-chart", 1850.0, 2500.0)
  expect eddy.r > eddy.g + 30
  anchorage = color_on_chart(tab, "#inset-chart", 1800.0, 300.0)
  expect anchorage.g > anchorage.r + 10

  // The port is 400 east and 4,780 north, at 25 to the mile.
  expect text_of(tab, "#way") == "192 nm, 005°"
}

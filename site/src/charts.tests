import test_tabs { BrowserTab, TestColor, css, wait }
import ./helpers { color_on_chart, is_in_window, set_sail, text_of }
import ./rules/plan { minute_of, order_for, plan_of }
import ./rules/trial { Trial, trial_of }
import ./rules/vector { Vector }
import ./watch { Watch, under_tow }

with test_tabs

test "the chart shows the berg, an eddy and the anchorage where they are, and the way to port" {
  set_time_limit(120s)
  tab = set_sail()
  wait(300ms)
  expect color_on_chart(tab, "#inset-chart", 1500.0, 5200.0)
    == TestColor { r: 255, g: 255, b: 255, a: 255 }
  eddy = color_on_chart(tab, "#inset-chart", 1850.0, 2500.0)
  expect eddy.r > eddy.g + 30
  anchorage = color_on_chart(tab, "#inset-chart", 1800.0, 300.0)
  expect anchorage.g > anchorage.r + 10

  // The port is 400 east and 4,780 north, at 25 to the mile.
  expect text_of(tab, "#way") == "192 nm, 005°"
}

fn has_order_at(tab: BrowserTab, chart: Str, place: Vector) -> Bool {
  color_on_chart(tab, chart, place.x, place.y) == TestColor { r: 255, g: 201, b: 77, a: 255 }
}

test "the small chart and the pause's show where the orders fall, and follow a turn by hand" {
  set_time_limit(120s)
  var watch = under_tow()
  tab = watch.tab
  orders = [order_for(2, 0, 60, engine: :half), order_for(3, 10, 0)]
  planned = trial_of(watch.twin.voyage, orders).reached.map(it => it.1)
  expect not planned.any(place => has_order_at(tab, "#inset-chart", place))

  watch.plan()
  watch.order(2, 0, 60, engine: :half)
  watch.order(3, 10, 0)
  tab.click("Carry on")
  watch.pass_frame()
  expect planned.all(place => has_order_at(tab, "#inset-chart", place))

  for _ in 0..4 { watch.pass_frame(turn: -1.0) }
  var turned = plan_of(watch.twin.voyage, orders)
  turned.course = watch.helm.course
  moved = Trial(watch.twin.voyage, turned).reached.map(it => it.1)
  tab.press("p")
  wait(750ms)
  for chart in ["#inset-chart", "#pause-chart"] {
    expect moved.all(place => has_order_at(tab, chart, place))
    expect not planned.any(place => has_order_at(tab, chart, place))
  }

  tab.press("p")
  watch.cast_off()
  watch.pass_frame()
  expect not moved.any(place => has_order_at(tab, "#inset-chart", place))
}

test "the page shows the next order and how soon it's due, clear of the other panels" {
  set_time_limit(120s)
  var watch = under_tow()
  tab = watch.tab
  expect tab.count(css("#next-order")) == 0
  watch.plan()
  watch.order(1, 16, 60, engine: :half)
  watch.order(2, 6, 5, engine: :stop)
  watch.carry_on()
  for (minute, next) in [
    (minute_of(1, 14, 45), "Next order in 2 h 060° Half"),
    (minute_of(1, 15, 45), "Next order in 1 h 060° Half"),
    (minute_of(1, 16, 0), "Next order in 14 h 005° Stop"),
  ] {
    watch.stand_by(minute)
    expect text_of(tab, "#next-order") == next
  }

  for (width, height) in [(360, 640), (667, 375), (844, 390), (768, 1024), (1024, 768)] {
    tab.resize(width, height)
    inset = tab.bounding_box(css(".inset"))
    expect is_in_window(inset, width, height) and not tab.overflows_horizontally(css(".inset"))
    expect tab.bounding_boxes(css(".panel")).count(panel => panel.overlaps(inset)) == 1
  }

  tab.resize(320, 240)
  watch.stand_by(minute_of(2, 6, 0))
  expect tab.count(css("#next-order")) == 0
}

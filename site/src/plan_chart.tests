import test_tabs { BrowserTab, TestColor, css, wait }
import ./helpers { text_of }
import ./paint/paper { Sheet }
import ./rules/plan { Order, order_for }
import ./rules/trial { Trial, trial_of }
import ./rules/vector { north, toward }
import ./watch { Watch }

with test_tabs

const canvas = "#plan-chart"

const ink = TestColor { r: 36, g: 56, b: 74, a: 255 }
const gold = TestColor { r: 255, g: 201, b: 77, a: 255 }
const red = TestColor { r: 184, g: 64, b: 42, a: 255 }
const ice = TestColor { r: 240, g: 251, b: 255, a: 255 }
const picked_ice = TestColor { r: 143, g: 216, b: 245, a: 255 }

// The open chart, beside the trial of its twin.
data Plot { tab: BrowserTab, trial: Trial, sheet: Sheet }

// A change of size frames the track afresh.
fn Plot.new(edit watch: Watch, orders: [Order], width: Int = 1280, height: Int = 800) -> Plot {
  watch.plan()
  for order in orders {
    watch.order(order.hour / 24 + 1, order.hour % 24, order.degrees, engine: order.engine)
  }

  watch.tab.resize(width, height)
  wait(500ms)
  box = watch.tab.bounding_box(css(canvas))
  trial = trial_of(watch.twin.voyage, orders)
  size = Vector { x: box.width.round(), y: box.height.round() }
  Plot {
    tab: watch.tab,
    trial,
    sheet: Loupe.framing(trial.track.map(it => it.place), size).sheet(),
  }
}

// The color at a place, or this many pixels from it.
fn Plot.color_at(self, place: Vector, off: Vector = Vector {}) -> TestColor {
  pixel = @sheet.at(place) + off
  @tab.color_at(css(canvas), pixel.x, pixel.y)
}

fn way(degrees: Int) -> Vector { toward(north + F64(degrees).to_radians()) }

test "the chart shows her track, each order, her outline every twelve hours and each grounding" {
  set_time_limit(120s)
  var watch = Watch(contract: :teeth)
  watch.sail_to(20 * 60)
  plot = Plot(edit watch, [order_for(1, 22, 45), order_for(3, 14, 300)])
  track = plot.trial.track
  for hour in [7, 17, 30, 39, 46] { expect plot.color_at(track[hour].place) == ink }

  for (hour, degrees) in [(2, 45), (42, 300)] {
    expect plot.color_at(track[hour].place, off: way(degrees) * 46.0) == gold
    expect plot.color_at(track[hour].place, off: way(degrees + 40) * 46.0) != gold
  }

  // The track and the marks cross each outline, and hide a little of it.
  for hour in [12, 24, 36, 48] {
    (place, corners) = (track[hour].place, track[hour].outline)
    expect corners.count(corner => plot.color_at(place + corner * 0.75) == ice) >= 18
    expect corners.count(corner => plot.color_at(place + corner * 1.2) == ice) <= 3
  }

  [grounding] = plot.trial.entries else panic("she should ground once")
  expect plot.color_at(grounding.place) == red
  expect text_of(plot.tab, "#mishaps") == "{words.time(grounding.minutes)}: she grounds."
}

test "the chart marks where she starts to rock with a ring, and where she rolls with a dot" {
  set_time_limit(120s)
  var watch = Watch()
  watch.sail_to(60 * 60)
  plot = Plot(edit watch, [])
  [rocking, roll] = plot.trial.entries else panic("she should rock and roll")
  expect plot.color_at(roll.place) == red and plot.color_at(rocking.place) != red
  expect plot.color_at(rocking.place, off: Vector { x: 5.0 }) == red
}

test "picking an hour shows the berg, the eddies and the gales as they'll be then" {
  set_time_limit(120s)
  var watch = Watch(contract: :teeth)
  watch.sail_to(16 * 60)
  plot = Plot(edit watch, [])
  chart = watch.twin.voyage.contract.chart()
  (gale, eddy, then) = (chart.weather.gales[0], chart.sea.eddies[0], plot.trial.track[30])

  // The gale is on its way east, and an arrowhead marks each side of an eddy.
  in_gale = gale.center(46.0) + Vector { x: gale.radius - 60.0, y: -100.0 }
  arrowhead = eddy.center(46.0) - Vector { x: eddy.radius * 0.62 }
  beside = then.place + then.outline[3] * 0.6
  [calm, pale, empty] =
    [in_gale, arrowhead, beside].map(place => plot.color_at(place)) else panic("there are three")

  plot.tab.type("Hour to show", "30")
  wait(250ms)
  expect text_of(plot.tab, "#picked") == "Day 2, 22:00 {words.tons(then.tons)}"
  expect plot.color_at(beside) == picked_ice and empty != picked_ice
  expect plot.color_at(in_gale).r < calm.r - 15 and plot.color_at(arrowhead).g < pale.g - 40
}

import test_tabs { BrowserTab, TestColor, css, wait }
import ./helpers { listed, text_of }
import ./paint/paper { Sheet }
import ./rules/plan { Order, order_for }
import ./rules/trial { Trial, trial_of }
import ./rules/vector { north, toward }
import ./watch { Watch, under_tow }

with test_tabs

const canvas = "#plan-chart"

const ink = TestColor { r: 36, g: 56, b: 74, a: 255 }
const gold = TestColor { r: 255, g: 201, b: 77, a: 255 }
const red = TestColor { r: 184, g: 64, b: 42, a: 255 }
const ice = TestColor { r: 240, g: 251, b: 255, a: 255 }
const picked_ice = TestColor { r: 143, g: 216, b: 245, a: 255 }

// The open chart, beside the trial of its twin.
data Plot { tab: BrowserTab, trial: Trial, sheet: Sheet }

// A change of size frames the track afresh.
fn Plot.new(edit watch: Watch, orders: [Order], width: Int = 1280, height: Int = 800) -> Plot {
  watch.plan()
  for order in orders {
    watch.order_at(order.hour, order.degrees, engine: order.engine)
  }

  watch.tab.resize(width, height)
  wait(500ms)
  box = watch.tab.bounding_box(css(canvas))
  trial = trial_of(watch.twin.voyage, orders)
  size = Vector { x: box.width.round(), y: box.height.round() }
  Plot {
    tab: watch.tab,
    trial,
    sheet: Loupe.framing(trial.track.map(it => it.place), size).sheet(),
  }
}

// The color at a place, or this many pixels from it.
fn Plot.color_at(self, place: Vector, off: Vector = Vector {}) -> TestColor {
  pixel = @sheet.at(place) + off
  @tab.color_at(css(canvas), pixel.x, pixel.y)
}

fn way(degrees: Int) -> Vector { toward(north + F64(degrees).to_radians()) }

test "the chart shows her track, each order, her outline every twelve hours and each grounding" {
  set_time_limit(120s)
  var watch = under_tow(contract: :teeth, minutes: 20 * 60)
  plot = Plot(edit watch, [order_for(1, 22, 45), order_for(3, 14, 300)])
  track = plot.trial.track
  for hour in [7, 17, 30, 39, 46] { expect plot.color_at(track[hour].place) == ink }

  for (hour, degrees) in [(2, 45), (42, 300)] {
    expect plot.color_at(track[hour].place, off: way(degrees) * 46.0) == gold
    expect plot.color_at(track[hour].place, off: way(degrees + 40) * 46.0) != gold
  }

  // The track and the marks cross each outline, and hide a little of it.
  for hour in [12, 24, 36, 48] {
    (place, corners) = (track[hour].place, track[hour].outline)
    expect corners.count(corner => plot.color_at(place + corner * 0.75) == ice) >= 18
    expect corners.count(corner => plot.color_at(place + corner * 1.2) == ice) <= 3
  }

  [grounding] = plot.trial.entries else panic("she should ground once")
  expect plot.color_at(grounding.place) == red
  expect text_of(plot.tab, "#mishaps") == "{words.time(grounding.minutes)}: she grounds."
}

test "the chart marks where she starts to rock with a ring, and where she rolls with a dot" {
  set_time_limit(120s)
  var watch = under_tow(minutes: 60 * 60)
  plot = Plot(edit watch, [])
  [rocking, roll] = plot.trial.entries else panic("she should rock and roll")
  expect plot.color_at(roll.place) == red and plot.color_at(rocking.place) != red
  expect plot.color_at(rocking.place, off: Vector { x: 5.0 }) == red
}

test "picking an hour shows the berg, the eddies and the gales as they'll be then" {
  set_time_limit(120s)
  var watch = under_tow(contract: :teeth, minutes: 16 * 60)
  plot = Plot(edit watch, [])
  chart = watch.twin.voyage.contract.chart()
  (gale, eddy, then) = (chart.weather.gales[0], chart.sea.eddies[0], plot.trial.track[30])

  // The gale is on its way east, and an arrowhead marks each side of an eddy.
  in_gale = gale.center(46.0) + Vector { x: gale.radius - 60.0, y: -100.0 }
  arrowhead = eddy.center(46.0) - Vector { x: eddy.radius * 0.62 }
  beside = then.place + then.outline[3] * 0.6
  [calm, pale, empty] =
    [in_gale, arrowhead, beside].map(place => plot.color_at(place)) else panic("there are three")

  plot.tab.type("Hour to show", "30")
  wait(250ms)
  expect text_of(plot.tab, "#picked") == "Day 2, 22:00 {words.tons(then.tons)}"
  expect plot.color_at(beside) == picked_ice and empty != picked_ice
  expect plot.color_at(in_gale).r < calm.r - 15 and plot.color_at(arrowhead).g < pale.g - 40
}

fn Plot.point_at(self, hour: Int, off: Vector = Vector {}) {
  pixel = @sheet.at(@trial.track[hour].place) + off
  @tab.point_at(css(canvas), pixel.x, pixel.y)
}

fn Plot.click(self, hour: Int, off: Vector = Vector {}) {
  @point_at(hour, off: off)
  @tab.pointer_down()
  @tab.pointer_up()
}

test "a press on the track adds an order with the course and power then in force" {
  set_time_limit(120s)
  var watch = under_tow()
  plot = Plot(edit watch, [order_for(2, 10, 20, engine: :half)])
  plot.click(30, off: Vector { x: 60.0 })
  expect listed(plot.tab) == ["34 020 half"]

  // The last of these is under the arrow of the present course.
  for hour in [36, 12, 4] { plot.click(hour) }
  expect listed(plot.tab) == ["18 000 full", "26 000 full", "34 020 half", "50 020 half"]

  plot.click(36)
  expect text_of(plot.tab, "#refusal") == "There's already an order for that hour."
  expect listed(plot.tab).size == 4
}

test "dragging an arrow turns its order or the present course, and the trial keeps up" {
  set_time_limit(120s)
  var watch = under_tow()
  plot = Plot(edit watch, [order_for(2, 10, 0)])
  plot.point_at(20, off: way(0) * 46.0)
  plot.tab.pointer_down()
  for degrees in [45, 300, 90] {
    plot.point_at(20, off: way(degrees) * 150.0)
    wait(250ms)
    turned = trial_of(watch.twin.voyage, [order_for(2, 10, degrees)])
    expect listed(plot.tab) == ["34 {degrees.zero_pad(3)} full"]
    expect text_of(plot.tab, "#figures").starts_with(words.tons(turned.end.ice.afloat()))
    expect plot.color_at(turned.track[32].place) == ink
  }

  plot.point_at(20, off: way(0) * 150.0)
  plot.tab.pointer_up()
  plot.point_at(0, off: way(0) * 46.0)
  plot.tab.pointer_down()
  plot.point_at(0, off: way(270) * 150.0)
  plot.tab.pointer_up()
  expect plot.tab.value("Course now") == "270" and listed(plot.tab) == ["34 000 full"]
  expect text_of(plot.tab, "#clock") == "Day 1, 14:00"
}

test "on a phone, one finger adds an order and turns it, and two zoom without adding one" {
  set_time_limit(120s)
  var watch = under_tow()
  plot = Plot(edit watch, [], width: 390, height: 844)
  (tab, spot) = (plot.tab, plot.sheet.at(plot.trial.track[24].place))
  tab.finger_down(css(canvas), spot.x, spot.y)
  tab.finger_down(css(canvas), spot.x + 40.0, spot.y, finger: 2)
  tab.finger_move(css(canvas), spot.x + 80.0, spot.y, finger: 2)
  tab.finger_up(finger: 2)
  tab.finger_up()
  wait(250ms)
  expect listed(tab) == []

  // The place under the first finger has stayed there, and the rest is twice as far from it.
  doubled = plot.sheet.at(plot.trial.track[32].place) * 2.0 - spot
  expect tab.color_at(css(canvas), doubled.x, doubled.y) == ink

  tab.finger_down(css(canvas), doubled.x, doubled.y)
  tab.finger_move(css(canvas), doubled.x + 120.0, doubled.y)
  tab.finger_up()
  expect listed(tab) == ["46 090 full"]
}

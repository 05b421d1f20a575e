import math { tau }
import test_tabs { BrowserTab, TestColor, becomes_true, wait }
import ../bitmap { Bitmap, read_png }
import ../helpers { color_on_chart, set_sail, text_of }
import ../rules/logbook { Logbook }
import ../rules/tug { Helm }
import ../rules/vector { toward }
import ../watch { Watch }

const route_color = TestColor { r: 36, g: 56, b: 74, a: 255 }
const outline_color = TestColor { r: 20, g: 96, b: 143, a: 255 }
const ice_color = TestColor { r: 240, g: 251, b: 255, a: 255 }
const mishap_color = TestColor { r: 184, g: 64, b: 42, a: 255 }

// `color_at` gives the color that a chart has at a place at sea.
fn expect_whole_voyage(logbook: Logbook, color_at: fn(Vector) -> TestColor) {
  rolls = logbook.entries.filter(entry => entry.event is :rolled(_)).map(entry => entry.place)
  expect not rolls.is_empty()
  for roll in rolls { expect color_at(roll) == mishap_color }

  // Each stamp has its own outline, 2.1 times as large as life, except under the mark of a roll.
  for stamp in logbook.stamps {
    for corner in stamp.outline {
      place = stamp.place + corner * 2.1
      if rolls.all(roll => roll.distance_to(place) > 80.0) {
        expect is_like(color_at(place), outline_color)
      }
    }

    expect color_at(stamp.place + Vector { y: 75.0 }) == ice_color
  }

  // The route shows at every hour that's clear of those, which is from the first day to the last.
  var hours_seen = List<Int>()
  for hour, place in logbook.track {
    if logbook.stamps.all(stamp => is_clear(stamp, place))
        and rolls.all(roll => roll.distance_to(place) > 80.0) {
      expect is_like(color_at(place), route_color)
      hours_seen.push(hour)
    }
  }

  expect hours_seen.size >= 24
    and hours_seen[0] < 24
    and hours_seen.any(hour => hour + 24 > logbook.track.size)
}

// A pixel on a thin line may take in a little of what's under it. The paper and the ice are both
// some 200 redder than either ink.
fn is_like(color: TestColor, line: TestColor) -> Bool {
  [color.r - line.r, color.g - line.g, color.b - line.b].all(gap => gap.abs() <= 30)
}

// Whether a place is well outside a stamp.
fn is_clear(stamp: Stamp, place: Vector) -> Bool {
  way = place - stamp.place
  corner = stamp.outline.max_by(corner => corner.unit().along(way)) else panic("no outline")
  way.length() > corner.length() * 2.1 + 25.0
}

// A saved chart shows 3,800 units across from (-300, -420).
fn saved_color(saved: Bitmap, place: Vector) -> TestColor {
  pixel = (place + Vector { x: 300.0, y: 420.0 }) * (F64(saved.width) / 3800.0)
  saved.color_at(pixel.x.to_int_clamped(), pixel.y.to_int_clamped())
}

// It takes two and a half seconds to ink in. With fine pixels, a line is three of them wide.
fn show_finely(tab: BrowserTab) {
  wait(3s)
  tab.resize(1280, 800, pixel_ratio: 2.0)
  wait(250ms)
}

fn save(tab: BrowserTab) -> Bitmap {
  tab.click("Save chart")
  expect becomes_true(5s, () => tab.downloads().size == 1)
  read_png(tab.downloads()[0].body)
}

test "the chart, on the screen and as it's saved, has the whole route and each dwindling outline"
    with test_tabs {
  set_time_limit(480s)
  var watch = Watch()
  watch.sail_until(_ => false)
  (tab, logbook) = (watch.tab, watch.twin.logbook)
  expect logbook.stamps.size >= 8 and watch.twin.voyage.ice.delivered < 6_000_000

  show_finely(tab)
  expect_whole_voyage(logbook, place => color_on_chart(tab, "#arrival-chart", place.x, place.y))

  saved = save(tab)
  expect saved.width == 1200 and saved.rows.size == 2100
  expect_whole_voyage(logbook, place => saved_color(saved, place))

  // A claim says what each weight reads. This sees that it's there to be read.
  for stamp in logbook.stamps {
    across = List.filled_by(120, at => stamp.place + Vector { x: F64(at - 60) })
    expect across.any(place => saved_color(saved, place) == outline_color)
  }
}

// A cross is red in its middle and along each of its four arms, and not between them.
fn expect_crosses(logbook: Logbook, color_at: fn(Vector) -> TestColor) {
  groundings = logbook.entries.filter(entry => entry.event == :grounded).map(entry => entry.place)
  expect groundings.size >= 2
  for place in groundings {
    expect color_at(place) == mishap_color
    for quarter in 0..4 {
      angle = F64(quarter) * tau / 4.0
      expect color_at(place + toward(angle + tau / 8.0) * 45.0) == mishap_color
      expect color_at(place + toward(angle) * 35.0) != mishap_color
    }
  }
}

// The keys take longer to make fast than the pilot does, so she first grounds a few hours later.
test "the chart of the Teeth's straight route has a red cross at each grounding" with test_tabs {
  set_time_limit(480s)
  var watch = Watch(contract: :teeth)
  watch.sail_until(_ => false)
  (tab, logbook) = (watch.tab, watch.twin.logbook)
  show_finely(tab)
  expect_crosses(logbook, place => color_on_chart(tab, "#arrival-chart", place.x, place.y))
  saved = save(tab)
  expect_crosses(logbook, place => saved_color(saved, place))
}

// The colors all the way round a stamp's outline, or round one that's `part` of its size.
fn colors_round(stamp: Stamp, part: F64, color_at: fn(Vector) -> TestColor) -> List<TestColor> {
  List.filled_by(5 * stamp.outline.size, step => {
    (from, to) = (stamp.outline[step / 5], stamp.outline[(step / 5 + 1) % stamp.outline.size])
    color_at(stamp.place + (from + (to - from) * (F64(step % 5) / 5.0)) * (2.1 * part))
  })
}

fn expect_lost(logbook: Logbook, color_at: fn(Vector) -> TestColor) {
  (first, last) = (logbook.stamps[0], logbook.stamps[logbook.stamps.size - 1])
  rim = colors_round(last, 1.0, color_at)
  is_red = rim.map(color => is_like(color, mishap_color))
  dashes = List.filled_by(rim.size - 1, at => is_red[at + 1] and not is_red[at]).count(it => it)
  expect dashes >= 6 and is_red.count(it => it) > rim.size / 2
  expect not rim.any(color => is_like(color, outline_color))

  for part in [0.4, 0.6, 0.8] { expect not colors_round(last, part, color_at).has(ice_color) }

  // She was lost where she set out, and the rest of that stamp still has its ice.
  expect last.place == first.place
  expect colors_round(first, 0.8, color_at).count(color => color == ice_color) > 60
}

test "a berg that's left adrift and lost is stamped as an empty, dashed red outline"
    with test_tabs {
  set_time_limit(480s)
  var twin = Passage(:kettles)
  while twin.voyage.status == :underway { _ = twin.advance(Helm {}) }

  // There are 38 days of frames to paint, so the window is as small as can be.
  tab = set_sail("The Kettles")
  tab.resize(160, 120)
  wait(1s * (twin.voyage.minutes / 60 + 1))

  // The buttons wait for two seconds, as they do after a delivery.
  expect tab.is_focused("Sail again") and tab.is_disabled("Sail again")
  tab.press("enter")
  show_finely(tab)
  expect text_of(tab, "#story").starts_with("After 38 days and 7 hours, the last of the berg went")
  expect_lost(twin.logbook, place => color_on_chart(tab, "#arrival-chart", place.x, place.y))
  saved = save(tab)
  expect_lost(twin.logbook, place => saved_color(saved, place))
}

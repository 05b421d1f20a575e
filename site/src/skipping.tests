// Skip, as it's played on the page.
import test_tabs { BoundingBox, BrowserTab, css, wait }
import ./camera { Camera }
import ./helpers { engine, number_in, sea, text_of }
import ./rules/plan { minute_of }
import ./rules/vector { Vector }
import ./sea_view { funnel }
import ./watch { Picture, Watch, under_tow }
import ./words

with test_tabs

// Every frame and every skip of a Watch holds the page's tons to its twin's.

fn skip_notices(tab: BrowserTab) -> List<Text> {
  tab.texts(css(".toast > span", showing: "Skipped"))
}

test "quick skips carry out each order once, and the voyage still does what the trial said" {
  set_time_limit(120s)
  var watch = under_tow()
  tab = watch.tab
  watch.plan()
  watch.order(1, 16, 60, engine: :half)
  watch.order(2, 6, 0)
  watch.order(2, 22, 315)
  promised = text_of(tab, "#figures")
  watch.carry_on()

  for (minute, hours, helm, next) in [
    (minute_of(1, 16, 0), 2, "060° Half", "Next order in 14 h 000° Full"),
    (minute_of(2, 6, 0), 14, "000° Full", "Next order in 16 h 315° Full"),
    (minute_of(2, 22, 0), 16, "315° Full", ""),
    (minute_of(3, 10, 0), 12, "315° Full", ""),
  ] {
    before = number_in(tab, "#kept")
    watch.skip_to(minute)
    lost = (before - number_in(tab, "#kept")).with_commas()
    expect skip_notices(tab) == ["Skipped {hours} hours, and lost {lost} t."]
    expect "{text_of(tab, "#course")} {engine(tab)}" == helm and text_of(tab, "#next-order") == next
  }

  watch.stand_by(minute_of(3, 14, 0))
  expect "{text_of(tab, "#kept")}, {text_of(tab, "#stability")} stability" == promised
  wait(4s)
  expect skip_notices(tab) == []
}

test "the notice says that she was aground, leaves her in view on a phone, and goes with the voyage" {
  set_time_limit(120s)
  var watch = under_tow(contract: :teeth, minutes: 16 * 60)
  tab = watch.tab
  watch.plan()
  watch.order(1, 21, 20)
  watch.order(3, 14, 90, engine: :half)
  expect text_of(tab, "#mishaps") == "Day 2, 21:57: she grounds."
  watch.carry_on()
  watch.stand_by(minute_of(2, 6, 15))
  before = number_in(tab, "#kept")
  watch.skip_to(minute_of(3, 14, 0))
  lost = (before - number_in(tab, "#kept")).with_commas()
  expect skip_notices(tab)
    == ["Skipped 31 hours and 45 minutes, and lost {lost} t. She was aground."]

  tow = watch.twin.voyage.tow
  for (width, height) in [(360, 640), (390, 750), (667, 375), (844, 390), (1280, 800)] {
    tab.resize(width, height)
    notice = tab.bounding_box(css(".toast"))
    expect not tab.bounding_boxes(css(".panel")).any(panel => panel.overlaps(notice))

    view_of_sea = Camera.framing(tow, Vector { x: F64(width), y: F64(height) })
    for (place, radius) in [(tow.berg.position, 130.0), (tow.tug.position, 30.0)] {
      corner = view_of_sea.to_screen(place - Vector { x: radius, y: radius })
      side = 2.0 * radius * view_of_sea.scale()
      expect not notice.overlaps(BoundingBox {
        x: corner.x,
        y: corner.y,
        width: side,
        height: side,
      })
    }
  }

  tab.press("p")
  tab.click("Start over")
  expect skip_notices(tab) == []
}

test "a skip's notice shows no button but ×, and is hidden by the plan but not by the pause" {
  set_time_limit(120s)
  tab = under_tow().tab
  wait(4s)
  tab.click("Skip")
  notices = skip_notices(tab)
  expect notices.size == 1 and tab.texts(css(".toast :is(button, kbd)")) == ["×"]

  tab.click("Plan")
  expect tab.texts(css(".toast")) == []
  wait(750ms)
  tab.click("Carry on")
  expect skip_notices(tab) == notices
  tab.click("Pause")
  expect skip_notices(tab) == notices
}

test "Skip needs the line to be fast, and does nothing in the pause or the plan" {
  set_time_limit(120s)
  var watch = Watch()
  tab = watch.tab
  tab.press("n")
  expect tab.is_disabled("Skip") and text_of(tab, "#clock") == "Day 1, 00:00"

  watch.sail_to(14 * 60)
  for key in ["p", "l"] {
    tab.press(key)
    tab.press("n")
    expect tab.is_visible("Carry on") and text_of(tab, "#clock") == "Day 1, 14:00"
    tab.press(key)
  }

  expect tab.is_enabled("Skip")
  watch.cast_off()
  tab.press("n")
  expect tab.is_disabled("Skip") and text_of(tab, "#clock") == "Day 1, 14:00"
}

test "holding N skips once, and so does holding Enter on the button" {
  set_time_limit(120s)
  tab = under_tow().tab
  tab.resize(320, 240)
  tab.focus("Skip")
  for (key, time) in [("n", "Day 2, 04:00"), ("enter", "Day 2, 18:00")] {
    tab.key_down(key)
    for _ in 0..8 {
      wait(250ms)
      tab.key_repeat(key)
    }

    tab.key_up(key)
    expect text_of(tab, "#clock") == time
  }
}

test "a skip lets go of a key, so the order sets the course, and fast forward stays on" {
  set_time_limit(120s)
  var watch = under_tow()
  tab = watch.tab
  watch.plan()
  watch.order(1, 16, 60, engine: :half)
  watch.carry_on()
  watch.hurry(true)
  tab.key_down("left")
  watch.skip_to(minute_of(1, 16, 0))
  tab.key_repeat("left")
  watch.pass_frame()
  expect text_of(tab, "#course") == "060°" and engine(tab) == "Half"
  expect tab.attribute("Fast forward", "aria-pressed") == "true"

  tab.key_up("left")
  watch.pass_frame(turn: -1.0)
  expect text_of(tab, "#course") == "044°"
}

test "a skip lets go of a finger" {
  set_time_limit(120s)
  var watch = under_tow()
  tab = watch.tab
  watch.plan()
  watch.order(1, 16, 60, engine: :half)
  tab.press("escape")
  tab.finger_down(css(sea), 300.0, 300.0)
  expect text_of(tab, "#course") != "000°"
  tab.press("n")
  tab.finger_move(css(sea), 300.0, 400.0)
  wait(250ms)
  expect text_of(tab, "#course") == "060°" and engine(tab) == "Half"
}

test "the berg and the tug are in view straight after a skip, which counts as time under tow" {
  set_time_limit(120s)
  var watch = under_tow()
  tab = watch.tab
  tab.resize(390, 750)
  watch.pass_frame()
  expect tab.has_text(css(".advice"), "Press Plan")
  watch.skip_to(minute_of(2, 2, 15))
  expect not tab.has_text(css(".advice"), "Press Plan")

  // In the pause the camera stays where it is.
  tab.press("p")
  wait(250ms)
  tow = watch.twin.voyage.tow
  picture = Picture { tab, camera: Camera.framing(tow, Vector { x: 390.0, y: 750.0 }) }
  ice = picture.color_at(tow.berg.position)
  expect ice.g > 200 and ice.b > 200
  expect picture.color_at(tow.tug.position) == funnel
}

test "however fast Skip is pressed, the whole of a warning is left to watch" {
  set_time_limit(240s)
  var watch = under_tow()
  tab = watch.tab
  watch.plan()
  tab.click("Carry on")
  watch.hurry(true)
  while tab.is_enabled("Skip") { tab.click("Skip") }
  while watch.twin.voyage.ice.balance == :upright { watch.pass_minute() }
  rocks_at = watch.twin.voyage.minutes
  expect text_of(tab, "#advice") == "Rocking! She rolls in 7 h" and tab.is_disabled("Skip")
  expect tab.attribute("Fast forward", "aria-pressed") == "false"
  expect skip_notices(tab).map(it => it.ends_with(" t. Now she's rocking.")) == [true]

  tab.resize(320, 240)
  while watch.twin.voyage.ice.rolls == 0 {
    tab.press("n")
    if watch.twin.voyage.minutes == rocks_at + 5 * 60 { watch.ring(0.0) }
    watch.pass_frame()
  }

  expect watch.twin.voyage.minutes == rocks_at + 7 * 60 and engine(tab) == "Stop"
}

test "a delivery in a skip ends the voyage as usual, and counts toward the contract's best" {
  set_time_limit(300s)
  var watch = Watch(contract: :kettles)
  tab = watch.tab
  watch.sail_until(it => it.to_anchorage().length() < 400.0)
  tab.resize(1000, 700)
  watch.plan()
  hour = watch.twin.voyage.minutes / 60 + 1
  watch.order_at(hour, 0)
  tab.click("Carry on")
  watch.skip_to(hour * 60)
  expect skip_notices(tab).size == 1

  for _ in 0..3 { tab.press("n") }
  while watch.twin.voyage.status == :underway { watch.pass_minute() }
  delivered = watch.twin.voyage.ice.delivered
  expect text_of(tab, "h1") == "Order filled" and number_in(tab, "#kept") == delivered
  expect tab.is_visible("Your best on this contract") and skip_notices(tab) == []
  tab.reload()
  expect tab.texts(css(".best")) == ["Best {words.millions(delivered)}"]
}

import test_tabs { css, wait }
import ./helpers { engine, number_in, sea, text_of }
import ./rules/plan { minute_of }
import ./sea_view { funnel }
import ./watch { Picture, Watch }

with test_tabs

// By keys, the line isn't fast until after noon, so these begin four hours after the ticket's
// cases. Every frame and every skip of a Watch holds the page's tons to its twin's.

fn under_tow(contract: Contract = :cold_river) -> Watch {
  var watch = Watch(contract: contract)
  watch.sail_to(14 * 60)
  watch
}

test "quick skips carry out each order once, and the voyage still does what the trial said" {
  set_time_limit(120s)
  var watch = under_tow()
  tab = watch.tab
  watch.plan()
  watch.order(1, 16, 60, engine: :half)
  watch.order(2, 6, 0)
  watch.order(2, 22, 315)
  promised = text_of(tab, "#figures")
  watch.carry_on()

  for (minute, helm, next) in [
    (minute_of(1, 16, 0), "060° Half", "Next order in 14 h 000° Full"),
    (minute_of(2, 6, 0), "000° Full", "Next order in 16 h 315° Full"),
    (minute_of(2, 22, 0), "315° Full", ""),
    (minute_of(3, 10, 0), "315° Full", ""),
  ] {
    watch.skip_to(minute)
    expect "{text_of(tab, "#course")} {engine(tab)}" == helm and text_of(tab, "#next-order") == next
  }

  watch.stand_by(minute_of(3, 14, 0))
  expect "{text_of(tab, "#kept")}, {text_of(tab, "#stability")} stability" == promised
}

test "Skip needs the line to be fast, and does nothing in the pause or the plan" {
  set_time_limit(120s)
  var watch = Watch()
  tab = watch.tab
  tab.press("n")
  expect tab.is_disabled("Skip") and text_of(tab, "#clock") == "Day 1, 00:00"

  watch.sail_to(14 * 60)
  for key in ["p", "l"] {
    tab.press(key)
    tab.press("n")
    expect tab.is_visible("Carry on") and text_of(tab, "#clock") == "Day 1, 14:00"
    tab.press(key)
  }

  expect tab.is_enabled("Skip")
  watch.cast_off()
  tab.press("n")
  expect tab.is_disabled("Skip") and text_of(tab, "#clock") == "Day 1, 14:00"
}

test "holding N skips once, and so does holding Enter on the button" {
  set_time_limit(120s)
  tab = under_tow().tab
  tab.resize(320, 240)
  tab.focus("Skip")
  for (key, time) in [("n", "Day 2, 04:00"), ("enter", "Day 2, 18:00")] {
    tab.key_down(key)
    for _ in 0..8 {
      wait(250ms)
      tab.key_repeat(key)
    }

    tab.key_up(key)
    expect text_of(tab, "#clock") == time
  }
}

test "a skip lets go of a key, so the order sets the course, and fast forward stays on" {
  set_time_limit(120s)
  var watch = under_tow()
  tab = watch.tab
  watch.plan()
  watch.order(1, 16, 60, engine: :half)
  watch.carry_on()
  watch.hurry(true)
  tab.key_down("left")
  watch.skip_to(minute_of(1, 16, 0))
  tab.key_repeat("left")
  watch.pass_frame()
  expect text_of(tab, "#course") == "060°" and engine(tab) == "Half"
  expect tab.attribute("Fast forward", "aria-pressed") == "true"

  tab.key_up("left")
  watch.pass_frame(turn: -1.0)
  expect text_of(tab, "#course") == "044°"
}

test "a skip lets go of a finger" {
  set_time_limit(120s)
  var watch = under_tow()
  tab = watch.tab
  watch.plan()
  watch.order(1, 16, 60, engine: :half)
  tab.click("Carry on")
  tab.finger_down(css(sea), 300.0, 300.0)
  expect text_of(tab, "#course") != "000°"
  tab.press("n")
  tab.finger_move(css(sea), 300.0, 400.0)
  wait(250ms)
  expect text_of(tab, "#course") == "060°" and engine(tab) == "Half"
}

test "the berg and the tug are in view straight after a skip, which counts as time under tow" {
  set_time_limit(120s)
  var watch = under_tow()
  tab = watch.tab
  tab.resize(390, 750)
  watch.pass_frame()
  expect tab.has_text(css(".advice"), "Press Plan")
  watch.skip_to(minute_of(2, 2, 15))
  expect not tab.has_text(css(".advice"), "Press Plan")

  // In the pause the camera stays where it is.
  tab.press("p")
  wait(250ms)
  tow = watch.twin.voyage.tow
  picture = Picture { tab, camera: Camera.framing(tow, Vector { x: 390.0, y: 750.0 }) }
  ice = picture.color_at(tow.berg.position)
  expect ice.g > 200 and ice.b > 200
  expect picture.color_at(tow.tug.position) == funnel
}

test "however fast Skip is pressed, the whole of a warning is left to watch" {
  set_time_limit(240s)
  var watch = under_tow()
  tab = watch.tab
  watch.plan()
  tab.click("Carry on")
  watch.hurry(true)
  while tab.is_enabled("Skip") { tab.click("Skip") }
  while watch.twin.voyage.ice.balance == :upright { watch.pass_minute() }
  rocks_at = watch.twin.voyage.minutes
  expect text_of(tab, "#advice") == "Rocking! She rolls in 7 h" and tab.is_disabled("Skip")
  expect tab.attribute("Fast forward", "aria-pressed") == "false"

  tab.resize(320, 240)
  while watch.twin.voyage.ice.rolls == 0 {
    tab.press("n")
    if watch.twin.voyage.minutes == rocks_at + 5 * 60 { watch.ring(0.0) }
    watch.pass_frame()
  }

  expect watch.twin.voyage.minutes == rocks_at + 7 * 60 and engine(tab) == "Stop"
}

test "a delivery in a skip ends the voyage as usual, and counts toward the contract's best" {
  set_time_limit(300s)
  var watch = Watch(contract: :kettles)
  tab = watch.tab
  watch.sail_until(it => it.to_anchorage().length() < 400.0)
  tab.resize(1000, 700)
  for _ in 0..3 { tab.press("n") }
  while watch.twin.voyage.status == :underway { watch.pass_minute() }
  delivered = watch.twin.voyage.ice.delivered
  expect text_of(tab, "h1") == "Order filled" and number_in(tab, "#kept") == delivered
  expect tab.is_visible("Your best on this contract")
  tab.reload()
  expect tab.texts(css(".best")) == ["Best {words.millions(delivered)}"]
}

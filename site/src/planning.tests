import test_tabs { css, wait }
import ./hands { on_sea, press_at }
import ./helpers { engine, expect_three_percent_broken, listed, number_in, text_of }
import ./rules/passage { Passage }
import ./rules/plan { minute_of }
import ./watch { Watch, under_tow }

with test_tabs

const notice = "The plan is cancelled."

test "the voyage does just what the trial said, at any pace and frame rate, and through a pause" {
  set_time_limit(240s)
  way = each("usual pace", "fast forward", "uneven frames")
  var watch = under_tow()
  tab = watch.tab
  if way != "usual pace" { watch.hurry(true) }
  watch.plan()
  straight = number_in(tab, "#figures")
  watch.order(2, 22, 315)
  watch.order(1, 16, 60)
  watch.order(2, 6, 0)
  expect text_of(tab, "#ending") == "The trial ends on Day 3, 14:00"
  (promised, tons) = (text_of(tab, "#figures"), number_in(tab, "#figures"))
  expect tons > straight + 500_000
  watch.carry_on()

  if way == "uneven frames" {
    // The frames don't end on the hour, so the plan is read again at whatever minute it is.
    for rate in [7, 2, 11] {
      tab.set_frame_rate(rate)
      wait(4400ms)
    }

    tab.set_frame_rate(4)
    tab.press("l")
    while words.time(watch.twin.voyage.minutes) != text_of(tab, "#planned-at") {
      watch.pass_minute()
    }

    expect watch.twin.voyage.minutes > minute_of(2, 22, 0)
    expect number_in(tab, "#kept") == watch.twin.voyage.ice.afloat()
    while watch.twin.voyage.minutes < minute_of(3, 14, 0) { watch.pass_minute() }
    expect watch.twin.voyage.ice.afloat() == tons
    return
  }

  while watch.twin.voyage.minutes < minute_of(3, 14, 0) {
    hour = watch.twin.voyage.minutes / 60
    expect text_of(tab, "#course")
      == (if 16 <= hour < 30 { "060°" } else if hour < 46 { "000°" } else { "315°" })
    if way == "fast forward" and watch.twin.voyage.minutes == minute_of(2, 5, 0) {
      tab.press("p")
      wait(1s)
      tab.press("p")
    }

    watch.pass_frame()
  }

  expect tab.attribute("Fast forward", "aria-pressed") == "{way == "fast forward"}"
  expect "{text_of(tab, "#kept")}, {text_of(tab, "#stability")} stability" == promised
  tab.press("l")
  expect text_of(tab, "#planned-at") == "Day 3, 14:00" and listed(tab) == []
}

test "an order doesn't take the wheel from the player, and the next stands unless she's cast off" {
  set_time_limit(240s)
  var watch = under_tow()
  tab = watch.tab
  watch.plan()
  watch.order(1, 16, 60, engine: :half)
  watch.order(1, 19, 0)
  watch.carry_on()
  watch.stand_by(minute_of(1, 15, 45))
  watch.hurry(false)
  for _ in 0..2 { watch.pass_frame(turn: -1.0) }
  watch.stand_by(minute_of(1, 18, 0))
  expect engine(tab) == "Half" and text_of(tab, "#course") == "328°"

  if each(false, true) {
    watch.cast_off()
    expect tab.is_visible(notice)
    watch.stand_by(minute_of(1, 19, 15))
    expect engine(tab) == "Half" and text_of(tab, "#course") == "328°"
  } else {
    watch.stand_by(minute_of(1, 19, 0))
    expect engine(tab) == "Full" and text_of(tab, "#course") == "000°"
    watch.cast_off()
    expect not tab.is_visible(notice)
  }
}

// Sails until she has rocked for this long, opens the plan, and returns the minute of her roll.
fn plan_while_rocking(edit watch: Watch, minutes: Int) -> Int {
  watch.sail_until(it => it.ice.balance is :rocking(rocked) and rocked >= minutes)
  watch.tab.resize(1000, 700)
  watch.plan()
  :rocking(rocked) = watch.twin.voyage.ice.balance else panic("she isn't rocking")
  watch.twin.voyage.minutes + 420 - rocked
}

test "a roll breaks off what the trial said, and cancels the order that it didn't reach" {
  set_time_limit(240s)
  var watch = Watch()
  tab = watch.tab
  rolls_at = plan_while_rocking(edit watch, 200)
  last_hour = (rolls_at - 1) / 60
  watch.order_at(last_hour, 0, engine: :stop)
  watch.order_at(last_hour + 4, 0)
  expect tab.count(css(".unreached")) == 1
    and tab.has_text(css(".orders li:last-child"), "Not reached")
  foretold = tab.texts(css("#mishaps li"))

  watch.carry_on()
  watch.stand_by(rolls_at)
  broken = watch.twin.voyage.ice.broken_off
  expect foretold == ["{words.time(rolls_at)}: she rolls, and {words.tons(broken)} breaks off."]
  expect tab.is_visible("The berg rolled, and {words.tons(broken)} broke off.")
  expect tab.is_visible(notice) and tab.is_disabled("Plan") and engine(tab) == "Stop"

  watch.sail_until(it => it.tow.line is :fast(_))
  tab.click("Plan")
  expect tab.is_visible("Carry on") and listed(tab) == []
}

test "in the last two hours, Stop at sea cancels the plan, and a press on the sea only steers" {
  set_time_limit(240s)
  var watch = Watch()
  tab = watch.tab
  rolls_at = plan_while_rocking(edit watch, 300)
  last_hour = (rolls_at - 1) / 60
  watch.order_at(last_hour, 10)

  // On the chart it's only something to try.
  for power in ["Stop", "Half"] { tab.type("Power now", power) }
  expect listed(tab).size == 1
  tab.press("escape")
  if each(false, true) { tab.press("down") } else { tab.click("Stop") }
  expect tab.is_visible(notice)

  press_at(tab, :mouse, on_sea(700.0, 300.0))
  expect text_of(tab, "#course") != "000°" and engine(tab) == "Stop"

  tab.resize(320, 240)
  while tab.is_enabled("Cast off") { wait(250ms) }
  tab.resize(1000, 700)
  expect_three_percent_broken(tab)
  expect engine(tab) == "Stop"
}

test "a delivery that's only tried sets no record, and the next voyage has no orders" {
  set_time_limit(300s)
  var watch = Watch(contract: :kettles)
  tab = watch.tab
  watch.sail_until(it => it.to_anchorage().length() < 400.0)
  tab.resize(1000, 700)
  watch.plan()
  watch.order(watch.twin.voyage.minutes / 1440 + 2, 23, 180)
  expect text_of(tab, "#ending").starts_with("She's delivered on Day")
  expect text_of(tab, "#figures").ends_with(" t, for 1 star")

  tab.click("Carry on")
  tab.press("p")
  tab.click("Give up")
  expect tab.stored(:local, "records") is none and tab.count(css(".best")) == 0

  tab.click("Set sail")
  tab.resize(320, 240)
  var again = Watch { tab, twin: Passage(:kettles) }
  again.pass_frame()
  expect not tab.is_visible(notice)
  again.sail_to(14 * 60)
  tab.press("l")
  expect tab.is_visible("Carry on") and listed(tab) == []
}

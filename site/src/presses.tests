import test_tabs { BrowserTab, css, wait }
import ./hands { OtherFinger, Spot, Way, on_sea, press }
import ./helpers { engine, expect_three_percent_broken, number_in, sea, text_of }
import ./watch { Watch, under_tow }

with test_tabs

// Moves the first finger, and says whether that turned the wheel.
fn is_steering(tab: BrowserTab, x: F64) -> Bool {
  course = text_of(tab, "#course")
  tab.finger_move(css(sea), x, 300.0)
  wait(250ms)
  text_of(tab, "#course") != course
}

test "while a finger steers, another works the buttons, and Skip, Plan and Pause let go of it" {
  set_time_limit(120s)
  var watch = under_tow()
  tab = watch.tab
  watch.plan()
  watch.order(2, 10, 30, engine: :half)
  tab.press("escape")
  tab.resize(390, 750)
  tab.finger_down(css(sea), 195.0, 300.0)
  press(tab, :finger, "Skip")
  expect text_of(tab, "#clock") == "Day 2, 10:00"
  expect not is_steering(tab, 50.0) and text_of(tab, "#course") == "030°" and engine(tab) == "Half"
  tab.finger_up()

  for (button, heading) in [("Plan", "Plan"), ("Pause", "Paused")] {
    tab.finger_down(css(sea), 195.0, 300.0)
    press(tab, :finger, button)
    expect text_of(tab, "dialog h2") == heading
    tab.press("escape")
    expect not is_steering(tab, 50.0)
    tab.finger_up()
  }

  tab.finger_down(css(sea), 195.0, 300.0)
  press(tab, :finger, "Fast forward")
  expect is_steering(tab, 50.0) and tab.attribute("Fast forward", "aria-pressed") == "true"
  press(tab, :finger, "Cast off")
  expect is_steering(tab, 340.0) and tab.is_disabled("Cast off")
  press(tab, :finger, "Stop")
  expect is_steering(tab, 50.0) and engine(tab) == "Stop"
  tab.finger_up()
  tab.finger_down(css(sea), 195.0, 300.0)
  expect engine(tab) == "Full"
}

test "in a warning, a second finger's Stop cancels the plan, and the roll breaks off only 3%" {
  set_time_limit(240s)
  var watch = Watch()
  tab = watch.tab
  watch.sail_until(it => it.ice.balance is :rocking(minutes) and minutes >= 300)
  tab.resize(390, 750)
  watch.plan()
  hour = watch.twin.voyage.minutes / 60 + 1
  watch.order_at(hour, 10)
  tab.press("escape")

  tab.finger_down(css(sea), 195.0, 300.0)
  press(tab, :finger, "Stop")
  expect engine(tab) == "Stop" and tab.is_visible("The plan is cancelled.")
  var x = 120.0
  while tab.is_enabled("Cast off") {
    x = 390.0 - x
    expect is_steering(tab, x) and engine(tab) == "Stop"
  }

  tab.resize(1000, 700)
  expect_three_percent_broken(tab)
}

// The same way of tapping, with any other finger moved to this spot.
fn beside(way: Way, spot: Spot) -> Way {
  if way is :two_fingers(other) { :two_fingers(OtherFinger { ..other, spot }) } else { way }
}

test "each button acts just once, however another finger comes and goes" {
  set_time_limit(360s)
  var watch = under_tow()
  tab = watch.tab
  watch.plan()
  for hour in 15..22 { watch.order(1, hour, 0) }
  tab.press("escape")
  tab.resize(390, 750)
  (water, bar) = (on_sea(10.0, 300.0), Spot { target: css(".course"), x: 10.0, y: 10.0 })
  on_title = Spot { ..bar, target: css("dialog h2") }
  for at, way in [
    Way.finger,
    :two_fingers(OtherFinger { spot: water }),
    :two_fingers(OtherFinger { spot: water, lifts_first: true }),
    :two_fingers(OtherFinger { spot: water, lands_first: false }),
    :two_fingers(OtherFinger { spot: water, lands_first: false, lifts_first: true }),
    :two_fingers(OtherFinger { spot: bar }),
    :two_fingers(OtherFinger { spot: bar, lands_first: false, lifts_first: true }),
  ] {
    for power in ["Half", "Stop", "Full"] {
      press(tab, way, power)
      expect engine(tab) == power
    }

    for is_on in [true, false] {
      press(tab, way, "Fast forward")
      expect tab.attribute("Fast forward", "aria-pressed") == "{is_on}"
    }

    press(tab, way, "Skip")
    expect text_of(tab, "#clock") == "Day 1, {15 + at}:00"
    press(tab, way, css(".toast:first-child .toast-dismiss"))
    expect tab.count(css(".toast"), showing: "Skipped") == 0

    for (button, heading) in [("Plan", "Plan"), ("Pause", "Paused")] {
      press(tab, way, button)
      expect text_of(tab, "dialog h2") == heading
      press(tab, beside(way, on_title), "Carry on")
      expect tab.count(css("dialog")) == 0
    }
  }

  press(tab, :two_fingers(OtherFinger { spot: water, lands_first: false }), "Cast off")
  expect tab.is_disabled("Cast off")
}

test "two buttons that are pressed together both act, even if the fingers shift a little" {
  set_time_limit(120s)
  tab = under_tow().tab
  tab.resize(390, 750)
  tab.finger_down("Half", 35.0, 15.0)
  tab.finger_down("Skip", 5.0, 15.0, finger: 2)
  tab.finger_move("Half", 5.0, 15.0)
  tab.finger_move("Skip", 35.0, 15.0, finger: 2)
  tab.finger_up()
  tab.finger_up(finger: 2)
  expect engine(tab) == "Half" and text_of(tab, "#clock") == "Day 2, 02:00"
}

type Slip = slides_off | slides_on | interrupted | covered

test "a second finger presses nothing if it slides off or on, is interrupted, or has been covered" {
  set_time_limit(120s)
  tab = under_tow().tab
  tab.resize(390, 750)
  for slip in Slip.all {
    tab.finger_down(css(sea), 195.0, 300.0)
    tab.finger_down(if slip == :slides_on { css(".course") } else { "Stop" }, 15.0, 15.0, finger: 2)
    match slip {
      :slides_off => tab.finger_move("Half", 15.0, 15.0, finger: 2)
      :slides_on => tab.finger_move("Stop", 15.0, 15.0, finger: 2)
      :covered => tab.press("l")
      :interrupted => {}
    }

    if slip == :interrupted {
      tab.cancel_touch()
    } else {
      tab.finger_up(finger: 2)
      tab.finger_up()
    }

    expect engine(tab) == "Full"
  }
}

import test_tabs { BrowserTab, TestColor, becomes_true, css, wait }
import ./hands { Spot, Way, close_dialog, closings_by_pointer, on_sea, press_at }
import ./helpers { circle_berg, engine, sea, set_sail, text_of }
import ./rules/plan { minute_of }
import ./watch { under_tow }

with test_tabs

test "a click sets the course and starts the engine, and both hold afterward" {
  set_time_limit(120s)
  tab = set_sail()
  expect engine(tab) == "Stop" and text_of(tab, "#course") == "000°"

  // The tug starts 167 pixels left of the middle and 29 below it.
  press_at(tab, :mouse, on_sea(173.0, 429.0))
  expect engine(tab) == "Full" and text_of(tab, "#course") == "270°"
  tab.point_at(css(sea), 900.0, 100.0)
  wait(1s)
  expect engine(tab) == "Full" and text_of(tab, "#course") == "270°"
}

test "only the left mouse button steers, and a tug that's left to run on is called back" {
  set_time_limit(120s)
  tab = set_sail()
  tab.point_at(css(sea), 900.0, 500.0)
  tab.right_click(css(sea))
  expect helm_shown(tab) == "000° Stop"
  press_at(tab, :mouse, on_sea(900.0, 500.0))
  expect text_of(tab, "#course") != "000°" and engine(tab) == "Full"
  wait(4s)
  expect text_of(tab, ".advice")
    == "Get back to the berg The line can only be laid inside the yellow ring."
}

// Says whether the course changes in the next frame.
fn is_turning(tab: BrowserTab) -> Bool {
  before = text_of(tab, "#course")
  wait(250ms)
  text_of(tab, "#course") != before
}

test "a held key steers again at its next repeat after Pause or Plan, but not after Skip" {
  set_time_limit(120s)
  tab = under_tow().tab
  tab.key_down("left")
  for button in ["Pause", "Plan", "Skip"] {
    expect is_turning(tab)
    tab.click(button)
    if button != "Skip" { tab.click("Carry on") }
    expect not is_turning(tab)
    tab.key_repeat("left")
    expect is_turning(tab) == (button != "Skip")
  }
}

test "the arrow keys turn the wheel while they're held, and ring the engine up and down" {
  set_time_limit(120s)
  tab = set_sail()
  wait(500ms)
  tab.key_down("right")
  wait(1s)
  tab.key_up("right")
  wait(1s)
  expect text_of(tab, "#course") == "063°"

  var settings = List<Text>()
  for key in ["up", "w", "up", "down", "s", "down"] {
    tab.press(key)
    settings.push(engine(tab))
  }

  expect settings == ["Half", "Full", "Full", "Half", "Stop", "Stop"]
}

test "on a Colemak keyboard D steers, and S, which slows the engine, doesn't" {
  expect turn_of(KeyEvent { key: "s", code: "KeyD" }) == 0.0
  expect turn_of(KeyEvent { key: "d", code: "KeyG" }) == 1.0
}

test "A and D steer, and no other letter does, wherever a keyboard puts them" {
  letters = "abcdefghijklmnopqrstuvwxyz".bytes.map(letter => "{Char(letter)}")
  for letter in letters {
    turn = if letter == "a" { -1.0 } else if letter == "d" { 1.0 } else { 0.0 }
    for place in letters {
      code = "Key{place.upper_ascii()}"
      expect turn_of(KeyEvent { key: letter, code }) == turn
      expect turn_of(KeyEvent { key: letter.upper_ascii(), code, shift: true }) == turn
      expect turn_of(KeyEvent { key: letter, code, ctrl: true }) == 0.0
    }
  }

  // A keyboard with no Latin letters steers by the keys in their usual places.
  expect turn_of(KeyEvent { key: "ф", code: "KeyA" }) == -1.0
}

test "a second finger takes over the steering, and an interrupted touch lets go" {
  set_time_limit(120s)
  tab = set_sail()
  tab.finger_down(css(sea), 473.0, 100.0)
  tab.finger_down(css(sea), 173.0, 429.0, finger: 2)
  tab.finger_move(css(sea), 900.0, 100.0)
  expect text_of(tab, "#course") == "270°"
  tab.cancel_touch()
  wait(3s)
  expect text_of(tab, "#course") == "270°"
}

test "circling makes the line fast, and casting off lets it go and ends a fast forward" {
  set_time_limit(120s)
  tab = set_sail()
  tab.press("f")
  expect tab.is_disabled("Cast off") and tab.attribute("Fast forward", "aria-pressed") == "false"
  circle_berg(tab)
  tab.press("f")
  expect tab.attribute("Fast forward", "aria-pressed") == "true"
  tab.click("Cast off")
  expect tab.is_disabled("Cast off") and tab.attribute("Fast forward", "aria-pressed") == "false"
}

test "the ring fills in along the way that the tug has gone" {
  set_time_limit(120s)
  tab = set_sail()
  tab.point_at(css(sea), 640.0, 230.0)
  tab.pointer_down()
  wait(3s)

  // The ring's radius is 276 pixels, and the tug has gone from the west to the north.
  expect is_yellow_near(tab, 445.0, 205.0) and not is_yellow_near(tab, 445.0, 595.0)
  expect text_of(tab, "#advice").starts_with("Laying the line: 2")
}

// The camera trails a drifting berg by a few pixels.
fn is_yellow_near(tab: BrowserTab, x: F64, y: F64) -> Bool {
  [-10.0, -5.0, 0.0, 5.0, 10.0].any(shift => {
    tab.color_at(css(sea), x + shift, y) == TestColor { r: 255, g: 201, b: 77, a: 255 }
  })
}

test "heading for the western shore brings a warning, and turning away clears it" {
  set_time_limit(120s)
  tab = set_sail(contract: "The Teeth")
  circle_berg(tab)
  press_at(tab, :mouse, on_sea(100.0, 450.0))
  expect becomes_true(10s, () => text_of(tab, "#advice").starts_with("Aground in"))
  tab.point_at(css(sea), 1100.0, 600.0)
  tab.pointer_down()
  wait(2s)
  expect text_of(tab, "#advice") == "Tow her north to Cinder Bay"
    and text_of(tab, "#broken") == "0 t"
}

fn helm_shown(tab: BrowserTab) -> Text { "{text_of(tab, "#course")} {engine(tab)}" }

// A spot on Carry on, and the spot of sea that's under it.
fn carry_on_and_sea(tab: BrowserTab) -> (Spot, Spot) {
  (button, box) = (Spot { target: "Carry on" }, tab.bounding_box("Carry on"))
  (button, on_sea(box.x + button.x, box.y + button.y))
}

test "after a double click or tap on Carry on, she does what the trial showed" {
  set_time_limit(120s)
  var watch = under_tow()
  tab = watch.tab
  watch.plan()
  promised = text_of(tab, "#figures")
  for way in [Way.mouse, :finger] {
    (button, beneath) = carry_on_and_sea(tab)
    for spot in [button, beneath] { press_at(tab, way, spot) }
    expect helm_shown(tab) == "000° Full"
    if way == :mouse { tab.press("l") }
  }

  for half_days in 1..=4 { watch.skip_to(minute_of(1, 14, 0) + half_days * 12 * 60) }
  expect "{text_of(tab, "#kept")}, {text_of(tab, "#stability")} stability" == promised
}

test "a double click on the pause's Carry on leaves a stopped engine stopped" {
  set_time_limit(120s)
  tab = set_sail()
  tab.press("p")
  (button, beneath) = carry_on_and_sea(tab)
  for (spot, pause) in [(button, 150ms), (beneath, 1s)] {
    press_at(tab, :mouse, spot)
    wait(pause)
  }

  expect helm_shown(tab) == "000° Stop"
  press_at(tab, :mouse, beneath)
  expect text_of(tab, "#course") != "000°" and engine(tab) == "Full"
}

// Stops the engine, and says whether a press on the sea then takes the helm. It has to take all of
// it or none.
fn does_sea_answer(tab: BrowserTab, way: Way, x: F64) -> Bool {
  tab.click("Stop")
  before = text_of(tab, "#course")
  press_at(tab, way, on_sea(x, 300.0))
  expect (text_of(tab, "#course") != before) == (engine(tab) == "Full")
  engine(tab) == "Full"
}

test "the sea waits half a second after any pointer closes a dialog, and never after a key" {
  set_time_limit(240s)
  tab = under_tow().tab
  var x = 400.0
  for opener in ["l", "p"] {
    for closing in closings_by_pointer() {
      tab.press(opener)
      close_dialog(tab, closing)
      x = 1000.0 - x
      way = if closing == :carry_on(:mouse) { Way.mouse } else { :finger }
      for pause in [0ms, 490ms] {
        wait(pause)
        expect not does_sea_answer(tab, way, x)
      }

      wait(20ms)
      expect does_sea_answer(tab, way, x)
    }

    for key in ["escape", "enter", "space", opener] {
      tab.press(opener)
      tab.press(key)
      x = 1000.0 - x
      expect does_sea_answer(tab, :mouse, x)
    }
  }
}

test "in that wait keys and buttons work, and a finger that lands in it never steers" {
  set_time_limit(120s)
  tab = set_sail()
  tab.press("p")
  tab.click("Carry on")
  tab.finger_down(css(sea), 900.0, 400.0)
  tab.press("up")
  expect helm_shown(tab) == "000° Half"
  tab.key_down("right")
  wait(490ms)
  tab.key_up("right")
  before = text_of(tab, "#course")
  expect before != "000°"
  tab.finger_move(css(sea), 300.0, 400.0)
  wait(1s)
  expect text_of(tab, "#course") == before
}

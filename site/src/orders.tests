import test_tabs { BrowserTab, css, wait }
import ./hands { Closing, close_dialog, closings_by_pointer }
import ./helpers { add_order, engine, listed, number_in, text_of }
import ./watch { Watch, under_tow }

with test_tabs

const bad_course = "A course is a whole number from 0 to 359."

fn retype(tab: BrowserTab, field: Str, text: Str) {
  tab.type(field, text)
  tab.press("enter")
}

test "Plan needs the line to be fast, stops the clock, and keeps the plan when it's closed" {
  set_time_limit(120s)
  var watch = Watch()
  tab = watch.tab
  tab.press("l")
  expect tab.is_disabled("Plan") and not tab.is_visible("Carry on")

  watch.sail_to(14 * 60)
  tab.click("Plan")
  add_order(tab, 2, 18, "315")
  add_order(tab, 1, 16, "60", power: "Half")
  add_order(tab, 2, 2, "0")
  wait(2s)
  expect listed(tab) == ["16 060 half", "26 000 full", "42 315 full"]
  expect text_of(tab, "#clock") == "Day 1, 14:00" and text_of(tab, "#planned-at") == "Day 1, 14:00"
  expect number_in(tab, "#kept") == watch.twin.voyage.ice.afloat()

  retype(tab, "Course now", "45")
  tab.type("Power now", "Half")
  tab.press("escape")
  expect text_of(tab, "#course") == "045°" and engine(tab) == "Half"

  // A key that's held opens it just once.
  tab.key_down("l")
  tab.key_repeat("l")
  tab.key_up("l")
  expect listed(tab).size == 3
  tab.press("l")
  expect not tab.is_visible("Carry on")
}

test "a bad order is refused with the reason, and leaves the plan as it was" {
  set_time_limit(120s)
  tab = under_tow(minutes: 14 * 60 + 15).tab
  tab.press("l")
  add_order(tab, 1, 15, "0")
  add_order(tab, 3, 14, "0")
  course = tab.value("Course now")
  taken = "There's already an order for that hour."
  for (attempt, reason) in [
    ("past", "An order has to be later than now, so Day 1, 15:00 at the earliest."),
    ("second", taken),
    ("new 360", bad_course),
    ("far", "An order can be 48 hours ahead, so Day 3, 14:00 at the latest."),
    ("360", bad_course),
    ("move", taken),
    ("12.5", bad_course),
    ("", bad_course),
    ("now", bad_course),
  ] {
    match attempt {
      "past" => add_order(tab, 1, 14, "0")
      "far" => add_order(tab, 3, 15, "0")
      "second" => add_order(tab, 1, 15, "90")
      "new 360" => add_order(tab, 1, 16, "360")
      "move" => tab.type("Time of order 2", "Day 1, 15:00")
      "now" => retype(tab, "Course now", "-1")
      else => retype(tab, "Course of order 1", attempt)
    }

    expect text_of(tab, "#refusal") == reason
    expect listed(tab) == ["15 000 full", "62 000 full"] and tab.value("Course now") == course
  }

  for hour in 0..6 { add_order(tab, 2, hour, "0") }
  eight = listed(tab)
  expect eight.size == 8 and tab.count(css("#refusal")) == 0
  add_order(tab, 2, 6, "0")
  expect text_of(tab, "#refusal").starts_with("A plan holds eight orders.") and listed(tab) == eight
}

test "orders are added, changed, retimed and removed by keys alone" {
  set_time_limit(120s)
  tab = under_tow().tab
  tab.press("l")
  for key in ["tab", "tab", "tab", "tab", "down", "tab", "9", "0", "enter"] { tab.press(key) }
  for key in ["shift+tab", "down", "down", "tab", "tab", "up", "tab", "enter"] { tab.press(key) }
  expect listed(tab) == ["16 090 full", "18 090 half"]

  // The focus goes with an order that's moved, even past another.
  for _ in 0..8 { tab.press("shift+tab") }
  expect tab.is_focused("Time of order 2")
  tab.press("home")
  expect listed(tab) == ["15 090 half", "16 090 full"] and tab.is_focused("Time of order 1")

  for key in ["tab", "up", "tab", "up"] { tab.press(key) }
  expect listed(tab) == ["15 091 stop", "16 090 full"]
  for key in ["tab", "enter"] { tab.press(key) }
  expect listed(tab) == ["16 090 full"]
}

// The plan is open, with "Now" at 090° and an order for 030° on Day 2, 20:00.
fn plan_to_retype() -> BrowserTab {
  tab = under_tow().tab
  tab.press("l")
  retype(tab, "Course now", "90")
  add_order(tab, 2, 20, "30")
  tab
}

test "Escape keeps a course that has just been typed" {
  set_time_limit(120s)
  tab = plan_to_retype()
  tab.type("Course now", "0")
  tab.press("escape")
  expect not tab.is_visible("Carry on") and text_of(tab, "#course") == "000°"

  tab.press("l")
  tab.type("Course of order 1", "45")
  tab.press("escape")
  tab.press("l")
  expect listed(tab) == ["44 045 full"]
}

test "Carry on stays open once for a bad course, but not for a refusal that was already showing" {
  set_time_limit(120s)
  tab = plan_to_retype()
  tab.type("Course now", "360")
  tab.click("Carry on")
  wait(1s)
  expect text_of(tab, "#refusal") == bad_course and tab.value("Course now") == "090"
  expect text_of(tab, "#clock") == "Day 1, 14:00"
  tab.click("Carry on")
  expect not tab.is_visible("Carry on") and text_of(tab, "#course") == "090°"

  tab.press("l")
  retype(tab, "Course now", "360")
  expect text_of(tab, "#refusal") == bad_course
  tab.click("Carry on")
  expect not tab.is_visible("Carry on") and text_of(tab, "#course") == "090°"
}

test "a reason doesn't outlast the plan, and a double click on Carry on closes the plan over one" {
  set_time_limit(120s)
  tab = plan_to_retype()
  retype(tab, "Course now", "360")
  expect text_of(tab, "#refusal") == bad_course
  tab.click("Carry on")
  tab.click("Plan")
  expect tab.count(css("#refusal")) == 0 and tab.value("Course now") == "090"

  tab.type("Course now", "360")
  tab.double_click("Carry on")
  wait(1s)
  expect not tab.is_visible("Carry on")
  expect text_of(tab, "#course") == "090°" and engine(tab) == "Full"
}

test "however the plan is closed, a typed course is kept, or its reason stays until the next press" {
  set_time_limit(300s)
  tab = plan_to_retype()
  var good = 0
  for field in ["Course now", "Course of order 1"] {
    for at, closing in closings_by_pointer() + [:held_escape] {
      good += 7
      tab.type(field, "{good}")
      close_dialog(tab, closing)
      expect not tab.is_visible("Carry on")
      tab.press("l")
      expect tab.value(field) == good.zero_pad(3)

      // The second is refused while the first's reason is still showing.
      for bad in ["", ["400", "-1", "12.5", "1e", "360"][at]] {
        tab.type(field, bad)
        close_dialog(tab, closing)
        expect text_of(tab, "#refusal") == bad_course and tab.value(field) == good.zero_pad(3)
      }

      close_dialog(tab, closing)
      expect not tab.is_visible("Carry on")
      tab.press("l")
      expect tab.value(field) == good.zero_pad(3)
    }
  }
}

test "the press that has a course refused can't wipe out the reason by another change" {
  set_time_limit(120s)
  tab = plan_to_retype()
  tab.type("Hour", "21:00")
  for (button, orders, reason) in [
    ("Add order", 2, bad_course),
    ("Add order", 2, "{bad_course} There's already an order for that hour."),
    ("Remove order 2", 1, bad_course),
  ] {
    tab.type("Course now", "360")
    tab.click(button)
    expect text_of(tab, "#refusal") == reason and listed(tab).size == orders
  }

  tab.click("Remove order 1")
  expect tab.count(css("#refusal")) == 0
}

test "closing neither adds the new order's row nor waits for it, nor rounds a course that's untouched" {
  set_time_limit(120s)
  var watch = under_tow()
  tab = watch.tab
  (escape, click) = (Closing.held_escape, Closing.carry_on(:mouse))
  for (typed, closing) in [("45", escape), ("45", click), ("400", escape), ("400", click)] {
    tab.press("l")
    expect listed(tab) == []
    tab.type("Course", typed)
    close_dialog(tab, closing)
    expect not tab.is_visible("Carry on")
  }

  // The keys have left her between two whole degrees, and the twin keeps to that.
  tab.press("l")
  tab.focus("Course now")
  tab.press("escape")
  watch.skip_to(26 * 60)
}

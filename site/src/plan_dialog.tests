import test_tabs { BrowserTab, css, wait }
import ./helpers { add_order, circle_berg, is_in_window, listed, set_sail }

with test_tabs

// The line has just been made fast, on the Cold River.
fn tow_by_touch() -> BrowserTab {
  tab = set_sail(has_touch_screen: true)
  circle_berg(tab)
  tab
}

test "all eight controls are in the window and large enough for a finger, on any phone or tablet" {
  set_time_limit(120s)
  tab = tow_by_touch()
  for (width, height) in [(390, 750), (441, 800), (501, 800), (568, 320), (768, 1024), (844, 390)] {
    tab.resize(width, height)
    buttons = tab.bounding_boxes(css(".controls button"))
    expect buttons.size == 8 and not tab.overflows_horizontally(css(".controls, .controls button"))
    for at, button in buttons {
      expect is_in_window(button, width, height)
      expect button.width >= 40.0 and button.height >= 38.0
      expect not buttons[..at].any(other => other.overlaps(button))
    }
  }
}

test "on a phone, the controls and a full plan fit the window, and are large enough for a finger" {
  set_time_limit(120s)
  tab = tow_by_touch()
  tab.resize(360, 640)
  wait(5s)
  expect not tab.overflows_horizontally(css(".controls"))
  expect tab.bounding_boxes(css(".controls button")).all(box => box.width >= 32.0)

  tab.tap("Plan")
  for hour in 0..8 { add_order(tab, 2, 3 * hour, "{45 * (hour % 3)}") }
  expect listed(tab).size == 8

  // The reason for a refusal is in sight, though the list is scrolled to its top.
  tab.type("Course now", "360")
  tab.press("enter")
  refusal = tab.bounding_box(css("#refusal"))
  expect is_in_window(refusal, 360, 640)
  expect not refusal.overlaps(tab.bounding_box("Course now"))

  for (width, height) in [(360, 640), (390, 844), (568, 320), (844, 390), (768, 1024)] {
    tab.resize(width, height)
    wait(250ms)
    parts = tab.bounding_boxes(css(".planner header, .outcome, #plan-chart, .plot label, .side"))
    for at, part in parts {
      expect is_in_window(part, width, height)
      expect not parts[..at].any(other => other.overlaps(part))
    }

    chart = tab.bounding_box(css("#plan-chart"))
    expect chart.width * chart.height > 0.25 * F64(width * height)
    expect not tab.overflows_horizontally(css(".side, .outcome"))
    for control in tab.bounding_boxes(css(".planner :is(select, input, button)")) {
      expect control.width >= 32.0 and control.height >= 32.0
    }
  }

  // At sea, the next order makes the small chart's panel taller.
  tab.click("Carry on")
  for (width, height) in [(360, 640), (568, 320), (667, 375), (844, 390)] {
    tab.resize(width, height)
    wait(250ms)
    controls = tab.bounding_box(css(".controls"))
    expect is_in_window(controls, width, height)
    expect not controls.overlaps(tab.bounding_box(css(".inset")))
  }
}

test "on a phone, a refusal and the whole of the new order's row are in sight together" {
  set_time_limit(120s)
  tab = tow_by_touch()
  tab.tap("Plan")
  for hour in 6..9 { add_order(tab, 2, hour, "334") }
  for (width, height) in [(390, 750), (360, 640), (568, 320), (844, 390)] {
    // The hour is taken, the hour is too far, and the course isn't a whole number.
    for (day, hour, course) in [(2, 7, "10"), (3, 23, "10"), (2, 9, "1.5")] {
      tab.resize(width, height)
      tab.type("Power now", if tab.value("Power now") == "full" { "Half" } else { "Full" })
      expect tab.count(css("#refusal")) == 0
      add_order(tab, day, hour, course)
      [list, row, refusal] = [".side", "#new-order", "#refusal"].map(
        it => tab.bounding_box(css(it))
      ) else panic("there are three")
      expect list.y <= row.y and row.y + row.height <= list.y + list.height
      expect list.y + list.height <= refusal.y and is_in_window(refusal, width, height)
    }
  }
}

test "the zoom's buttons work, and cover neither the chart nor its slider, in any window" {
  set_time_limit(120s)
  tab = tow_by_touch()
  tab.resize(390, 750)
  tab.tap("Plan")
  tab.type("Course now", "298")
  tab.press("enter")
  add_order(tab, 2, 6, "334")
  for (width, height) in [(390, 750), (360, 640), (568, 320), (844, 390), (901, 700), (1280, 800)] {
    tab.resize(width, height)
    others = tab.bounding_boxes(css("#plan-chart, #picked, .plot input, .side"))
    for button in ["Zoom in", "Zoom out", "Show all"].map(name => tab.bounding_box(name)) {
      expect is_in_window(button, width, height)
      expect not others.any(other => other.overlaps(button))
    }
  }

  expect tab.is_enabled("Zoom out")
  tab.tap("Show all")
  expect tab.is_disabled("Zoom out")
}

test "no news covers the plan, and it outlasts a tiny window or being left for another" {
  set_time_limit(120s)
  tab = set_sail()
  circle_berg(tab)
  expect tab.is_visible("The tow is made fast.")
  tab.press("l")
  expect not tab.is_visible("The tow is made fast.")
  add_order(tab, 2, 0, "45")
  for (width, height) in [(320, 240), (100, 110), (1280, 800)] {
    tab.resize(width, height)
    wait(250ms)
  }

  tab.hide()
  tab.show()
  wait(1s)
  expect listed(tab) == ["24 045 full"] and tab.color_at(css("#plan-chart"), 400.0, 300.0).a == 255
}

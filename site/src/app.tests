import test_tabs { BoundingBox, becomes_true, css, open_tab, role, wait }
import ./helpers { circle_berg, engine, is_in_window, number_in, sea, set_sail, text_of }

with test_tabs

test "the first voyage in README.md goes as it says" {
  set_time_limit(480s)
  tab = set_sail()
  expect number_in(tab, "#kept") == 12_000_000 and number_in(tab, "#order") == 5_500_000
  circle_berg(tab)
  expect tab.is_visible("The tow is made fast.")

  var warnings = List<Text>()
  while tab.count(css("#story")) == 0 {
    (_, bearing) = text_of(tab, "#way").replace("°", "").cut_text(", ")
    tab.click("Plan")
    tab.type("Course now", bearing else panic("no bearing"))
    tab.click("Carry on")
    tab.click("Skip")
    if text_of(tab, "#advice").starts_with("Rocking") {
      warnings.push(text_of(tab, "#clock").cut(',').0)
      expect becomes_true(6s, () => text_of(tab, "#advice").starts_with("Stop the engine!"))
      tab.click("Stop")
      wait(5s)
      circle_berg(tab)
    }
  }

  expect warnings == ["Day 3"] or warnings == ["Day 4"]
  expect (number_in(tab, "#kept") - 6_000_000).abs() < 500_000
  expect text_of(tab, "h1") == "Order filled" and tab.is_visible(role(:img, "1 of 3 stars"))
}

test "the voyage starts with a white berg in the middle of dark water" {
  set_time_limit(120s)
  tab = set_sail()
  wait(300ms)
  water = tab.color_at(css(sea), 100.0, 400.0)
  expect water.b > water.r + 30 and water.r < 90
  expect tab.color_at(css(sea), 630.0, 370.0).r > 200
}

test "the chosen contract is sailed from its start, whatever the pilot did behind the title" {
  set_time_limit(120s)
  tab = open_tab("/")
  tab.set_frame_rate(4)
  expect tab.texts(css(".offer small")) == [
    "Port Amparo wants 5.5 of its 12.0 million tons",
    "Santa Sed wants 6.5 of its 14.0 million tons",
    "Cinder Bay wants 4.0 of its 9.0 million tons",
  ]

  tab.click(css(".offer", showing: "The Teeth"))
  tab.press("up")
  wait(2s)
  tab.click("Set sail")
  expect text_of(tab, "h1") == "The Teeth" and text_of(tab, "#clock") == "Day 1, 00:00"
  expect number_in(tab, "#kept") == 9_000_000 and engine(tab) == "Stop"
}

test "nothing melts during a pause, and either key ends it" {
  set_time_limit(120s)
  tab = set_sail()
  for key in ["p", "escape"] {
    wait(1s)
    tab.press(key)
    melted = number_in(tab, "#melted")
    wait(2s)
    expect tab.is_visible("Carry on") and number_in(tab, "#melted") == melted
    tab.press(key)
    wait(1s)
    expect not tab.is_visible("Carry on") and number_in(tab, "#melted") > melted
  }
}

test "the help gives the same advice as the panel does for a berg that rocks" {
  set_time_limit(120s)
  tab = set_sail()
  tab.press("p")
  help = text_of(tab, ".help li:last-child")
  expect help.contains("Tow on, or turn away if she's aground or heading for a shore.")
  expect help.contains("Stop the engine for the last two hours")
}

test "the help tells of Skip, and lists its key" {
  set_time_limit(120s)
  tab = set_sail()
  tab.press("p")
  expect text_of(tab, ".help ul").contains("Skip to the next order, or twelve hours")
  expect text_of(tab, ".help .shortcuts").contains("Skip to the next order N")
}

test "holding Escape a moment too long leaves the voyage paused" {
  set_time_limit(120s)
  tab = set_sail()
  tab.key_down("escape")
  wait(500ms)
  tab.key_repeat("escape")
  tab.key_up("escape")
  expect tab.is_visible("Carry on")
}

test "a key that's held acts just once, at sea and in the pause" {
  set_time_limit(120s)
  tab = set_sail()
  var is_paused = false, has_sound = true
  for key in ["m", "p", "m", "p", "escape", "m", "escape", "p", "escape", "escape", "p"] {
    if key == "m" { has_sound = not has_sound } else { is_paused = not is_paused }
    tab.key_down(key)
    for _ in 0..3 {
      tab.key_repeat(key)
      expect tab.is_visible("Carry on") == is_paused
      expect not is_paused or tab.is_checked("Sound") == has_sound
    }

    tab.key_up(key)
  }
}

test "a key that's let go during a pause doesn't go on steering" {
  set_time_limit(120s)
  tab = set_sail()
  tab.key_down("left")
  wait(1s)
  tab.click("Pause")
  tab.key_up("left")
  tab.click("Carry on")
  course = text_of(tab, "#course")
  wait(1s)
  expect course != "000°" and text_of(tab, "#course") == course
}

test "starting over gives back the whole berg, and giving up goes back to the title" {
  set_time_limit(120s)
  tab = set_sail()
  circle_berg(tab)
  expect tab.is_visible("The tow is made fast.")
  tab.press("p")
  tab.click("Start over")
  expect number_in(tab, "#kept") == 12_000_000 and tab.is_disabled("Cast off")
  expect engine(tab) == "Stop" and text_of(tab, "#course") == "000°"
  tab.press("p")
  tab.click("Give up")
  expect tab.is_visible("Set sail")
}

test "leaving the window pauses the voyage, and forgets a key that was held" {
  set_time_limit(120s)
  tab = set_sail()
  tab.key_down("left")
  wait(1s)
  tab.hide()
  tab.show()
  tab.click("Carry on")
  course = text_of(tab, "#course")
  wait(1s)
  expect course != "000°" and text_of(tab, "#course") == course
}

test "the panels stay in the window and clear of each other, on phones and tablets" {
  set_time_limit(120s)
  tab = set_sail()
  for (width, height) in [(360, 640), (844, 390), (768, 1024), (1024, 768)] {
    tab.resize(width, height)
    wait(300ms)
    panels = tab.bounding_boxes(css(".panel"))
    expect panels.size == 4
    for at, panel in panels {
      expect is_in_window(panel, width, height)
      expect not panels[..at].any(other => other.overlaps(panel))
    }
  }
}

test "on a small phone that's on its side, the news doesn't hide the berg" {
  set_time_limit(120s)
  tab = set_sail()
  circle_berg(tab)
  tab.resize(667, 375)
  wait(300ms)
  berg = BoundingBox { x: 303.0, y: 157.0, width: 60.0, height: 60.0 }
  expect not tab.bounding_box(css(".toast", showing: "The tow is made fast.")).overlaps(berg)
}

test "in any window the news is in sight, and clear of the panels and the tug's way round the berg" {
  set_time_limit(120s)
  tab = set_sail()
  circle_berg(tab)
  for (width, height) in [
    (360, 640), (390, 844), (568, 320), (640, 360), (844, 390), (768, 1024), (1024, 768),
    (1280, 800),
  ] {
    tab.resize(width, height)
    wait(250ms)
    news = tab.bounding_box(css(".toast"))
    expect is_in_window(news, width, height)
    expect not tab.bounding_boxes(css(".panel")).any(panel => panel.overlaps(news))

    // The tug circles within a fifth of the window's shorter side.
    side = 0.4 * F64(min(width, height))
    (x, y) = ((F64(width) - side) / 2.0, (F64(height) - side) / 2.0)
    expect not news.overlaps(BoundingBox { x, y, width: side, height: side })
  }
}

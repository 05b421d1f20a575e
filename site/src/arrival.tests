import test_tabs { BrowserTab, TestColor, becomes_true, css, role, wait }
import ./hands {
  OtherFinger, Spot, Way, begin_press, end_press, on_heading, on_sea, press, press_at,
}
import ./helpers { circle_berg, color_on_chart, number_in, set_sail, text_of }
import ./rules/pilot
import ./rules/tug { Helm }
import ./rules/vector { Vector, compass_degrees, toward }
import ./rules/voyage { good_route, route_through, sail }
import ./watch { Watch, under_tow }

const ice_color = TestColor { r: 240, g: 251, b: 255, a: 255 }

// Plays as a beginner would, by heading for the port on the bearing that the page gives.
fn tow_to_port(tab: BrowserTab) {
  var was_warned = false
  for _ in 0..200 {
    if tab.count(css("#story")) > 0 { break }
    if text_of(tab, "#advice").starts_with("Rocking") {
      // A warning ends a fast forward, so that it can't be missed.
      expect tab.is_disabled("Fast forward")
        and tab.attribute("Fast forward", "aria-pressed") == "false"
      expect text_of(tab, "#stability") == "Unstable"
      was_warned = true
    }

    if tab.is_disabled("Cast off") {
      // This gives a rolling berg time to settle, and the camera time to center on it.
      tab.click("Stop")
      wait(3s)
      circle_berg(tab)
    }

    (_, bearing) = text_of(tab, "#way").replace("°", "").cut_text(", ")
    angle = ((bearing else "").to_float() else panic("no bearing")).to_radians()
    press_at(tab, :mouse, on_sea(640.0 + 300.0 * angle.sin(), 500.0 - 300.0 * angle.cos()))
    if tab.attribute("Fast forward", "aria-pressed") == "false" { tab.press("f") }
    wait(3s)
  }

  expect was_warned
}

test "a whole voyage ends in a chart, and in figures that add up to the starting weight"
    with test_tabs {
  set_time_limit(480s)
  tab = set_sail()
  tow_to_port(tab)
  wait(3s)
  (delivered, melted, broken) =
    (number_in(tab, "#kept"), number_in(tab, "#melted"), number_in(tab, "#broken"))
  expect delivered + melted + broken == 12_000_000 and number_in(tab, "#start") == 12_000_000
  expect 5_500_000 <= delivered < 7_500_000 and melted > broken > 0
  expect text_of(tab, "h1") == "Order filled" and tab.is_visible(role(:img, "1 of 3 stars"))
  expect text_of(tab, "#next-star") == "Deliver 7,500,000 t for another star."

  bar = tab.bounding_box(css(".bar")).width
  for (part, tons) in [("kept", delivered), ("melted", melted), ("broken", broken)] {
    expect (tab.bounding_box(css(".bar .{part}")).width / bar).is_near(F64(tons) / 12e6, 0.005)
  }

  // The first stamp is where the berg started, and the last somewhere on the edge of the anchorage.
  expect color_on_chart(tab, "#arrival-chart", 1500.0, 5320.0) == ice_color
  edge = List.filled_by(24, at => Vector { x: 1900.0, y: 420.0 } + toward(F64(at) * 0.26) * 280.0)
  expect edge.any(place => color_on_chart(tab, "#arrival-chart", place.x, place.y) == ice_color)
  expect color_on_chart(tab, "#arrival-chart", 1500.0, 5550.0) != ice_color

  tab.click("Save chart")
  expect becomes_true(5s, () => tab.downloads().size == 1)
  expect tab.downloads()[0].name == "The Cold River.png"
    and tab.downloads()[0].body[1..4] == "PNG".bytes

  expect tab.is_visible("Your best on this contract")
  tab.click("Next contract")
  expect text_of(tab, ".offer[aria-pressed=true] b") == "The Kettles"
  tab.reload()
  expect tab.texts(css(".best")) == ["Best 5.{delivered / 100_000 % 10}"]
}

test "the verdict and the story fit each way that a voyage can end" {
  // The straight route delivers 6,320,547 tons in 115 hours.
  filled = sail(:cold_river, [])
  expect verdict(filled) == "Order filled"
  expect story(filled)
    == "You reached Port Amparo in 4 days and 19 hours, with 1 roll. That's a year's water for 42,100 homes."
  expect verdict(sail(:teeth, [])) == "Short weight"

  var adrift = Voyage(:teeth)
  while adrift.status == :underway { adrift.advance(Helm {}) }
  expect verdict(adrift) == "Lost at sea" and story(adrift).ends_with("Cinder Bay stays thirsty.")
}

// Skips up the Cold River until the next skip will deliver her.
fn near_port(width: Int, height: Int) -> Watch {
  var watch = under_tow()
  loop {
    wanted = pilot.helm_for(watch.twin.voyage, good_route(:cold_river))
    watch.set_course(compass_degrees(wanted.course))
    var ahead = copy watch.twin.voyage
    for _ in 0..12 * 60 { ahead.advance(watch.helm) }
    if ahead.status == :delivered { break }
    watch.skip_to(ahead.minutes)
  }

  watch.tab.resize(width, height)
  watch
}

fn is_at_arrival(tab: BrowserTab) -> Bool { tab.count(css("#arrival-chart")) == 1 }

test "three stars leave none to earn, and a delivery that's short of the best doesn't replace it"
    with test_tabs {
  set_time_limit(300s)
  tab = near_port(1000, 700).tab
  tab.store(:local, "records", `{"best_tons":{"cold_river":11000000}}`)
  tab.press("n")
  expect 9_000_000 <= number_in(tab, "#kept") < 11_000_000
  expect tab.is_visible(role(:img, "3 of 3 stars")) and tab.count(css("#next-star")) == 0
  expect not tab.is_visible("Your best on this contract")
  tab.reload()
  expect tab.texts(css(".best")) == ["Best 11.0"]
}

test "the last contract has no next one, so the focus is on Sail again" with test_tabs {
  set_time_limit(480s)
  var watch = Watch(contract: :teeth)
  watch.sail_until(_ => false, route: route_through([1500, 1900, 2400, 2700, 2700, 2550, 2400]))
  tab = watch.tab
  expect 4_000_000 <= number_in(tab, "#kept") < 5_000_000 and text_of(tab, "h1") == "Order filled"
  expect text_of(tab, "#next-star") == "Deliver 5,000,000 t for another star."
  expect tab.texts(css(".page button")) == ["Sail again", "Contracts", "Save chart"]
  expect tab.is_focused("Sail again")
}

test "the chart is inked in over two and a half seconds, or at once for reduced motion"
    with test_tabs {
  set_time_limit(300s)
  is_reduced = each(false, true)
  var watch = near_port(1280, 800)
  tab = watch.tab
  tab.set_reduced_motion(is_reduced)
  tab.press("n")
  while watch.twin.voyage.status == :underway { watch.pass_minute() }

  // The last stamp is the last thing to be inked. Its weight is written in its middle.
  place = watch.twin.voyage.tow.berg.position + Vector { y: 100.0 }
  for (pause, is_inked, is_waiting) in [
    (500ms, is_reduced, true),
    (1900ms, is_reduced, false),
    (350ms, true, false),
  ] {
    wait(pause)
    expect (color_on_chart(tab, "#arrival-chart", place.x, place.y) == ice_color) == is_inked
    expect tab.is_disabled("Sail again") == is_waiting
  }
}

test "a press too many on Skip leaves the chart, and a fresh one works after two seconds"
    with test_tabs {
  set_time_limit(300s)
  is_by_key = each(false, true)
  tab = if is_by_key { near_port(1000, 600).tab } else { near_port(390, 570).tab }
  skip = tab.bounding_box("Skip")
  tab.focus("Skip")
  for pause in [0ms, 300ms, 500ms, 700ms] {
    wait(pause)
    if is_by_key {
      tab.press("enter")
    } else {
      (x, y) = (skip.x + skip.width / 2.0, skip.y + skip.height / 2.0)
      press_at(tab, :finger, Spot { target: css("main"), x, y })
    }

    expect is_at_arrival(tab)
  }

  if is_by_key {
    tab.key_down("enter")
    for _ in 0..12 {
      wait(250ms)
      tab.key_repeat("enter")
    }

    tab.key_up("enter")
    expect is_at_arrival(tab)
    tab.press("enter")
  } else {
    expect tab.bounding_box("Next contract").overlaps(skip)
    wait(500ms)
    tab.tap("Next contract")
  }

  expect text_of(tab, ".offer[aria-pressed=true] b") == "The Kettles"
}

test "no press that begins in the arrival's first two seconds counts, and the next one does"
    with test_tabs {
  set_time_limit(300s)
  way = each(
    Way.mouse,
    :finger,
    :two_fingers(OtherFinger { spot: on_heading("h1"), lifts_first: true }),
    :key("enter"),
    :key("space"),
  )
  tab = near_port(1000, 600).tab
  tab.press("n")
  buttons = tab.texts(css(".page button"))
  expect buttons == ["Next contract", "Sail again", "Contracts", "Save chart"]
  for pause in [0ms, 1990ms] {
    wait(pause)
    for button in buttons {
      press(tab, way, button)
      expect is_at_arrival(tab) and tab.is_disabled(button)
    }
  }

  begin_press(tab, way, Spot { target: "Sail again" })
  wait(20ms)
  expect buttons.all(button => tab.is_enabled(button))
  end_press(tab, way)
  expect is_at_arrival(tab) and tab.downloads().is_empty()

  press(tab, way, "Sail again")
  expect text_of(tab, "#clock") == "Day 1, 00:00"
}

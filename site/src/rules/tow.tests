import math { pi, tau }
import ./contract { Contract }
import ./sea { straight_stream }
import ./shape { round_shape }
import ./vector { north, toward }

const start = Vector { x: 1600.0, y: 4000.0 }
const full_north = Helm { power: 1.0 }

fn tow_with(line: Line, to_tug: Vector) -> Tow {
  Tow { berg: Berg { position: start }, tug: Tug { position: start + to_tug }, line }
}

fn after(
  take tow: Tow,
  hours: Int,
  helm: Helm,
  sea: Sea = Sea {},
  weather: Weather = Weather {},
) -> Tow {
  bulk = Bulk.of(round_shape(9_600_000))
  var moved = tow
  for minute in 0..hours * 60 {
    _ = moved.move(sea, weather, bulk, helm, F64(minute) / 60.0, 1.0 / 60.0)
  }

  moved
}

test "the tug hauls a berg at a sixth of its own free speed" {
  free = after(tow_with(:loose, Vector { y: -300.0 }), 6, full_north)
  expect free.tug.velocity.y.is_near(-222.0, 1.0) and free.berg.position == start

  towing = after(tow_with(:fast(north), Vector { y: -300.0 }), 40, full_north)
  expect towing.berg.velocity.y.is_near(-41.0, 2.0) and towing.is_taut()
}

test "the current moves only the berg, and the wind moves only the tug" {
  idle = tow_with(:loose, Vector { x: 300.0 })
  in_stream = after(idle, 10, Helm {}, sea: Sea { streams: [straight_stream(20.0)] })
  expect in_stream.berg.position.y < start.y - 80.0 and in_stream.tug == idle.tug

  in_wind = after(idle, 10, Helm {}, weather: Weather { prevailing: Vector { x: 50.0 } })
  expect in_wind.tug.position.x > idle.tug.position.x + 80.0 and in_wind.berg == idle.berg
}

test "the waves shove the tug as well as the wind, at times straight into it" {
  // In this hour the waves are running back, with 1.3 times the wind's force.
  hour = 1.5 * pi / 4.4
  weather = Weather { prevailing: Vector { x: 50.0 } }
  var tow = tow_with(:loose, Vector { x: 300.0 })
  _ = tow.move(Sea {}, weather, Bulk.of(round_shape(9_600_000)), Helm {}, hour, 0.1)
  expect tow.tug.velocity.along(weather.wind_at(start, hour).unit()).is_near(-1.5, 1e-6)
}

test "a tug that steams at the berg can't push it, by the cable or by its bow" {
  rammed = after(tow_with(:fast(0.0), Vector { y: 339.0 }), 3, full_north)
  expect rammed.berg.position == start
  expect 100.0 < rammed.to_tug().length() < 110.0
}

test "however the tug is steered, the cable never drives the berg away from it" (
  steps: List<(u8, Bool)>,
) {
  bulk = Bulk.of(round_shape(9_600_000))
  weather = Weather { prevailing: Vector { x: 150.0 } }
  var tow = tow_with(:fast(0.0), Vector { y: -340.0 })
  for (course, is_full) in steps[..min(steps.size, 12)] {
    helm = Helm { course: F64(course), power: if is_full { 1.0 } else { 0.0 } }
    for minute in 0..90 {
      var untied = Tow { ..tow, line: :loose }
      to_tug = tow.to_tug()
      _ = untied.move(Sea {}, weather, bulk, helm, F64(minute) / 60.0, 1.0 / 60.0)
      _ = tow.move(Sea {}, weather, bulk, helm, F64(minute) / 60.0, 1.0 / 60.0)
      expect (tow.berg.velocity - untied.berg.velocity).along(to_tug) >= 0.0
    }
  }
}

// Carries the tug round the berg, clockwise from the east.
fn circle(edit tow: Tow, radius: F64, degrees: Int) {
  for degree in 0..=degrees {
    tow.tug.position = start + toward(F64(degree).to_radians()) * radius
    tow.lay_line()
  }
}

test "a circle round the berg makes the line fast, on the side where it closed" {
  var tow = tow_with(:loose, Vector {})
  tow.berg.angle = -pi / 2.0
  circle(edit tow, 370.0, 359)
  expect tow.line is :circling(_)

  tow.line = :loose
  circle(edit tow, 370.0, 400)
  expect tow.line is :fast(hitch) and hitch.floor_mod(tau).is_near(pi / 2.0, 1e-6)
}

// A tug that has just come inside the ring, due north of the berg.
fn starting_lap() -> Tow {
  var tow = tow_with(:loose, Vector { y: -200.0 })
  tow.lay_line()
  tow
}

// Carries the tug on round, a degree at a time, and clockwise if `degrees` is positive.
fn carry_round(edit tow: Tow, degrees: Int) {
  for _ in 0..degrees.abs() {
    expect tow.line is :circling(_)
    tow.tug.position = start + tow.to_tug().turned(F64(degrees.sign()).to_radians())
    tow.lay_line()
  }
}

fn percent_after(edit tow: Tow, degrees: Int) -> Int? {
  carry_round(edit tow, degrees)
  if tow.line is :circling(laid) { laid.percent() } else { none }
}

test "a quarter turn one way and a whole turn the other makes the line fast" {
  var tow = starting_lap()
  expect percent_after(edit tow, 90) == 25
  expect percent_after(edit tow, -30) == 16
  expect percent_after(edit tow, -60) == 25
  expect percent_after(edit tow, -269) == 99
  expect tow.line is :circling(laid) and laid.start() == 90 and laid.swept() == -359
  carry_round(edit tow, -1)
  expect tow.line is :fast(_)
}

test "a wobble costs only the way that was retraced" {
  var tow = starting_lap()
  expect percent_after(edit tow, 300) == 83
  expect percent_after(edit tow, -20) == 77
  carry_round(edit tow, 80)
  expect tow.line is :fast(_)
}

test "going nearly round and back again, ten times over, never makes the line fast" {
  var tow = starting_lap()
  for _ in 0..10 {
    expect percent_after(edit tow, 350) == 97
    expect percent_after(edit tow, -350) == 97
  }
}

test "a circle that's too wide lays no line, and straying loses what was laid" {
  var tow = tow_with(:loose, Vector {})
  circle(edit tow, 390.0, 400)
  expect tow.line == :loose

  circle(edit tow, 200.0, 300)
  tow.tug.position = start + tow.to_tug() * 2.0
  tow.lay_line()
  expect tow.line == :loose
}

test "a lopsided berg that's been pressed on a shore, at any angle, leaves the tug room to circle it" {
  // Half of the berg is eaten away, so the other half reaches well beyond its mean radius.
  var shape = round_shape(14_000_000)
  for wedge in 0..14 { _ = shape.shave(wedge, 450_000) }
  bulk = Bulk.of(shape)
  onshore = Sea { streams: [straight_stream(30.0)] }
  for turn in 0..12 {
    var tow = tow_with(:loose, Vector {})
    tow.berg = Berg {
      position: Vector { x: 1400.0 + 37.0 * F64(turn), y: 100.0 },
      angle: F64(turn) * 0.52,
    }

    tow.tug.position = tow.berg.position + Vector { y: 280.0 }
    for _ in 0..12 * 60 {
      // The tug hugs the ice, as it has to in so narrow a channel.
      helm = Helm { course: tow.to_tug().angle() + pi / 2.0 + 0.4, power: 1.0 }
      _ = tow.move(onshore, Weather {}, bulk, helm, 0.0, 1.0 / 60.0)
      tow.lay_line()
    }

    expect tow.line is :fast(_)
  }
}

test "a berg that coasts north into a headland strikes it, with its northwestern side" {
  // It starts in a bay of the western shore, and is even edging a little to the east.
  bulk = Bulk.of(round_shape(9_600_000))
  berg = Berg { position: Vector { x: 75.0, y: 4400.0 }, velocity: Vector { x: 1.0, y: -60.0 } }
  var tow = Tow { berg, tug: Tug { position: start } }
  var groundings = List<Grounding>()
  for _ in 0..12 * 60 {
    if tow.move(Sea {}, Weather {}, bulk, Helm {}, 0.0, 1.0 / 60.0) is some(struck) {
      groundings.push(struck)
    }
  }

  expect tow.berg.position.x > 90.0
  expect groundings.first() is some(first)
    and first.impact > 10.0
    and first.landward.x < -0.2
    and first.landward.y < -0.2
}

test "whatever shore a berg meets, at whatever slant, it strikes as fast as it was closing" (
  contract: Contract,
  degrees: u16,
) {
  bulk = Bulk.of(round_shape(9_600_000))
  still = Sea { islands: contract.chart().sea.islands }
  velocity = toward(F64(degrees).to_radians()) * 60.0
  var tow = Tow { berg: Berg { position: contract.chart().start }, tug: Tug { position: start } }
  loop {
    tow.berg.velocity = velocity
    from = copy tow.berg.position
    struck = tow.move(still, Weather {}, bulk, Helm {}, 0.0, 1.0 / 60.0) else continue

    // A clearance is measured straight out to sea, which is up to a quarter too far on a slope.
    closing = 60.0 * (
      nearest_shore(still.islands, from).clearance
        - nearest_shore(still.islands, from + velocity / 60.0).clearance
    )
    expect 0.75 * closing - 1.0 <= struck.impact <= closing + 1.0
    break
  }
}

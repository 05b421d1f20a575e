import math { pi }
import ./shape { round_shape }

// A round berg whose northern and southern sides have melted, so it's long from west to east.
fn long_shape() -> Shape {
  var shape = round_shape(9_600_000)
  for wedge in [3, 4, 5, 6, 7, 8, 9, 15, 16, 17, 18, 19, 20, 21] {
    _ = shape.shave(wedge, (240_000.0 * wedge_angle(wedge).sin().powi(4)).to_int_clamped())
  }

  shape
}

fn steady_velocity(shape: Shape, current: Vector, pull: Vector) -> Vector {
  var berg = Berg { position: Vector {} }
  for _ in 0..1000 { berg.drift(Bulk.of(shape), current, pull, 0.1) }
  berg.velocity
}

test "a berg takes hours to pick up the current, and then moves with it" {
  shape = round_shape(9_600_000)
  current = Vector { x: 10.0, y: -20.0 }
  var berg = Berg { position: Vector {} }
  for _ in 0..60 { berg.drift(Bulk.of(shape), current, Vector {}, 1.0 / 60.0) }
  expect 0.1 < berg.velocity.length() / current.length() < 0.2
  expect steady_velocity(shape, current, Vector {}).distance_to(current) < 0.01
}

test "a melted berg tows faster end on than broadside, and sheers off in between" {
  end_on = steady_velocity(long_shape(), Vector {}, Vector { x: 300.0 })
  broadside = steady_velocity(long_shape(), Vector {}, Vector { y: 300.0 })
  expect end_on.length() > 1.2 * broadside.length()

  slanted = steady_velocity(long_shape(), Vector {}, toward(pi / 4.0) * 300.0)
  expect slanted.x > 1.2 * slanted.y
}

test "the cable swings the hitch round to face the tug" {
  var berg = Berg { position: Vector {} }
  for _ in 0..600 { berg.swing(1.0, Vector { y: -300.0 }, 0.1) }
  expect (berg.angle + 1.0).is_near(-pi / 2.0, 0.01)
}

test "a berg that meets the shallows stops, and slides along them" {
  bulk = Bulk.of(round_shape(9_600_000))
  var berg = Berg { position: Vector {}, velocity: Vector { x: -30.0, y: -12.0 } }
  deep = Shore { clearance: bulk.radius + shallows + 1.0, seaward: Vector { x: 1.0 } }
  expect berg.ground_on(deep, bulk) is none
  expect berg.ground_on(Shore { ..deep, clearance: deep.clearance - 3.0 }, bulk) == 30.0
  expect berg.velocity == Vector { y: -12.0 } and berg.position.x.is_near(2.0, 1e-9)
}

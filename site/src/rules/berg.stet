// How a berg moves. It floats so deep that it feels only the current, the cable and the seabed.
import math { tau }
import ./coast { Shore }
import ./lean { leans }
import ./shape { Shape, Wedge, wedge_count }
import ./vector { Vector, toward, turn_between }

// As on any chart, things that float are drawn far larger than life.
const units_per_meter = 0.7

const mass_per_ton = 3.5e-6
const drag_per_square_meter = 1.3e-4

// How fast the cable swings the berg, in radians an hour for each unit of force.
const swing_per_force = 0.0009

// The keel touches bottom when the berg's edge is this far from a shore.
pub const shallows = 55.0

// `angle` is the way that its first wedge points.
pub data Berg { position: Vector, velocity: Vector = Vector {}, angle: F64 = 0.0 }

// What the water makes of a shape. It has the drag that the berg meets at a speed of 1 along each
// of its own two axes, and how far a lopsided one is turned aside.
pub data Bulk { mass: F64, reaches: List<F64>, radius: F64, drag_x: F64, drag_y: F64, sheer: F64 }

pub fn wedge_angle(wedge: Int) -> F64 { tau * F64(wedge) / F64(wedge_count) }

// The way that each wedge points in a berg that hasn't turned.
const spokes: List<Vector> = List.filled_by(wedge_count, wedge => toward(wedge_angle(wedge)))

pub fn reach_on_chart(shape: Shape, wedge: Wedge) -> F64 {
  F64(shape.reach(wedge)) * units_per_meter
}

// The tip of each wedge, measured from the middle of a berg that's turned to `angle`.
pub fn outline(shape: Shape, angle: F64) -> List<Vector> {
  List.filled_by(wedge_count, wedge => {
    toward(angle + wedge_angle(wedge)) * reach_on_chart(shape, wedge)
  })
}

// Each wall resists the water that meets it square on, by as much as its area.
pub fn Bulk.of(shape: Shape) -> Bulk {
  // A berg that has gone has a mass of 0, but none has less, not even -0.
  claim 1.0 / result.mass > 0.0

  corners = List.filled_by(wedge_count, wedge => spokes[wedge] * reach_on_chart(shape, wedge))
  reaches = corners.map(corner => corner.length())
  var bulk = Bulk {
    mass: F64(shape.tons()) * mass_per_ton,
    reaches,
    radius: reaches.sum() / F64(wedge_count),
    drag_x: 0.0,
    drag_y: 0.0,
    sheer: 0.0,
  }

  for at, corner in corners {
    wall = corners[(at + 1) % wedge_count] - corner
    area = wall.length() / units_per_meter * F64(shape.height)

    // Only half of the walls face the flow at any time.
    drag = area * drag_per_square_meter / 2.0
    facing = wall.sideways().unit()
    bulk.drag_x += drag * facing.x * facing.x
    bulk.drag_y += drag * facing.y * facing.y
    bulk.sheer += drag * facing.x * facing.y
  }

  bulk
}

// How far the ice reaches at this angle from its first wedge.
pub fn Bulk.reach(self, angle: F64) -> F64 {
  place = angle / wedge_angle(1)
  wedge = place.floor().to_int_clamped().floor_mod(wedge_count)
  @reaches[wedge] + (@reaches[(wedge + 1) % wedge_count] - @reaches[wedge]) * place.floor_mod(1.0)
}

// How far ahead of its middle the berg's foremost ice is, when it moves at this angle.
fn Bulk.extent(self, angle: F64) -> F64 {
  var furthest = 0.0
  for wedge, reach in @reaches {
    furthest = max(furthest, reach * (wedge_angle(wedge) - angle).cos())
  }

  furthest
}

fn Berg.drag(self, bulk: Bulk, current: Vector) -> Vector {
  flow = (current - @velocity).turned(-@angle)
  force = Vector {
    x: bulk.drag_x * flow.x + bulk.sheer * flow.y,
    y: bulk.sheer * flow.x + bulk.drag_y * flow.y,
  }

  force.turned(@angle)
}

pub fn Berg.drift(edit self, bulk: Bulk, current: Vector, pull: Vector, hours: F64) {
  @velocity += (@drag(bulk, current) + pull) * (hours / bulk.mass)
  @position += @velocity * hours
}

// This is `drift` in a form that a claim can call.
pub fn Berg.drifted(self, bulk: Bulk, current: Vector, pull: Vector, hours: F64) -> Berg {
  var berg = copy self
  berg.drift(bulk, current, pull, hours)
  berg
}

// A berg gives way to a force, and never goes against it.
pub proof fn gives_way(
  berg: Berg,
  bulk: Bulk,
  current: Vector,
  pull: Vector,
  hours: F64,
  way: Vector,
) {
  require leans(pull, Vector {}, way), not (hours / bulk.mass < 0.0)

  spec alone = berg.drifted(bulk, current, Vector {}, hours)
  claim leans(berg.drifted(bulk, current, pull, hours).velocity, alone.velocity, way)

  drag = berg.drag(bulk, current)
  (pulled, plain, gain) = (drag + pull, drag + Vector {}, hours / bulk.mass)
  lean.after_adding(pull, Vector {}, way, drag)
  lean.after_scaling(pulled, plain, way, gain)
  lean.after_adding(pulled * gain, plain * gain, way, berg.velocity)
}

// The cable turns the berg until the side that it's hitched to faces the tug.
pub fn Berg.swing(edit self, hitch: F64, pull: Vector, hours: F64) {
  @angle += turn_between(@angle + hitch, pull.angle()).sin() * pull.length() * swing_per_force
    * hours
}

// Stops the berg at the edge of the shallows. If it touched them, this returns the speed at which
// it struck.
pub fn Berg.ground_on(edit self, shore: Shore, bulk: Bulk) -> F64? {
  claim if result is none { identical(self, old self) }

  if shore.clearance > 2.0 * bulk.radius + shallows { return none }

  // Going by the part that's nearest the shore leaves a channel through which the tug can circle.
  overlap = bulk.extent((shore.seaward * -1.0).angle() - @angle) + shallows - shore.clearance
  if overlap <= 0.0 { return none }

  impact = max(0.0, -@velocity.along(shore.seaward))
  @position += shore.seaward * overlap
  @velocity += shore.seaward * impact
  impact
}

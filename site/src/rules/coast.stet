// The land round the sea, and in it. The sea runs from the port's coast in the north, where y is
// about 0, to an ice shelf in the south.
import ./vector { Vector }

pub const width = 3200.0
pub const length = 5800.0

pub type Side = north | east | south | west

pub data Island { center: Vector, radius: F64 }

// `clearance` is the distance to a shore, which is negative on land, and `seaward` points off it.
pub data Shore { clearance: F64, seaward: Vector }

pub table Side.seaward(self) -> Vector {
  :north => Vector { y: 1.0 }
  :east  => Vector { x: -1.0 }
  :south => Vector { y: -1.0 }
  :west  => Vector { x: 1.0 }
}

// The point of this side's shoreline that's level with `place`.
pub fn Side.shoreline(self, place: Vector) -> Vector {
  match self {
    :north => Vector { x: place.x, y: headland(place.x + 700.0) * 0.5 }
    :east => Vector { x: width - headland(place.y + 2100.0), y: place.y }
    :south => Vector { x: place.x, y: length - headland(place.x) * 0.4 }
    :west => Vector { x: headland(place.y), y: place.y }
  }
}

// How far the land juts out, at this distance along a shore.
fn headland(at: F64) -> F64 {
  95.0 * (at / 410.0).sin() + 42.0 * (at / 163.0 + 1.0).sin() + 11.0 * (at / 47.0).sin()
}

// The distance from an island's center to its shore, in this direction.
pub fn Island.reach(self, angle: F64) -> F64 {
  twist = @center.x + @center.y
  bays = 0.12 * (2.0 * angle + twist).sin() + 0.08 * (3.0 * angle - twist).sin()
  @radius * (1.0 + bays + 0.04 * (7.0 * angle + twist).sin())
}

pub fn nearest_shore(islands: [Island], place: Vector) -> Shore {
  var nearest = Shore { clearance: F64.infinity(), seaward: Vector {} }
  for side in Side.all {
    clearance = (place - side.shoreline(place)).along(side.seaward())
    if clearance < nearest.clearance { nearest = Shore { clearance, seaward: side.seaward() } }
  }

  for island in islands {
    offset = place - island.center
    clearance = offset.length() - island.reach(offset.angle())
    if clearance < nearest.clearance { nearest = Shore { clearance, seaward: offset.unit() } }
  }

  nearest
}

// The nearest shore, with `seaward` square to it just there. On a headland that's partly along the
// coast, so whatever follows the coast meets the headland's face.
pub fn sloping_shore(islands: [Island], place: Vector) -> Shore {
  clearance = nearest_shore(islands, place).clearance
  slope = Vector {
    x: nearest_shore(islands, place + Vector { x: 0.1 }).clearance - clearance,
    y: nearest_shore(islands, place + Vector { y: 0.1 }).clearance - clearance,
  }

  Shore { clearance, seaward: slope.unit() }
}

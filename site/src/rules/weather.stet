// The wind and the waves, which only the tug feels. Both are given as the force that they put on
// it.
import ./coast
import ./vector { Vector }

// The prevailing wind swings this many radians to either side as the days go by.
const veer = 0.5

const gale_force = 150.0
const gale_speed = 26.0

// A gale crosses the sea from the west, and then another follows on the same track.
pub data Gale { start: Vector, radius: F64 }

pub data Weather { prevailing: Vector = Vector {}, gales: List<Gale> = [] }

pub fn Gale.center(self, hours: F64) -> Vector {
  // It starts over only when it's far enough inland to be out of sight.
  margin = @radius + 1200.0
  x = (@start.x + margin + gale_speed * hours).floor_mod(coast.width + 2.0 * margin) - margin
  Vector { x, y: @start.y }
}

// This is the southern hemisphere, so a gale turns clockwise.
fn Gale.wind_at(self, place: Vector, hours: F64) -> Vector {
  offset = (place - @center(hours)) / @radius
  offset.sideways() * (2.6 * gale_force * max(0.0, 1.0 - offset.along(offset)))
}

pub fn Weather.wind_at(self, place: Vector, hours: F64) -> Vector {
  var wind = @prevailing.turned(veer * (hours / 17.0).sin())
  for gale in @gales { wind += gale.wind_at(place, hours) }
  wind
}

// The wind and its waves together.
pub fn Weather.force_at(self, place: Vector, hours: F64) -> Vector {
  wind = @wind_at(place, hours)
  wind + waves(wind, hours)
}

// Waves run with the wind and grow with it. They shove the tug to and fro, and from side to side.
pub fn waves(wind: Vector, hours: F64) -> Vector {
  wind * (1.3 * (hours * 4.4).sin()) + wind.sideways() * (0.7 * (hours * 2.9).sin())
}

// The deep water, which carries the berg and melts it. Distances are in chart units, speeds are in
// units an hour, and melting is in meters of ice an hour.
import math { tau }
import ./coast { Island }
import ./vector { Vector, toward }

// How fast ice melts in open water, at each end of the sea.
const southern_melt = 0.08
const northern_melt = 0.28

// A stream from the south is cold, and in the middle of one the ice melts this much less.
const stream_chill = 0.5

// An eddy wanders round its home, this far off, once in this many hours.
const wander_radius = 70.0
const wander_hours = 90.0

// A river in the sea, which winds north, or south if its speed is negative.
pub data Stream {
  middle: F64,
  swing: F64,
  wavelength: F64,
  phase: F64,
  half_width: F64,
  speed: F64,
}

// A whirl of warm water. It turns clockwise if `swirl` is positive.
pub data Eddy { home: Vector, radius: F64, swirl: F64, heat: F64 }

pub data Sea { streams: List<Stream> = [], eddies: List<Eddy> = [], islands: List<Island> = [] }

// Where the middle of the stream is, this far south.
pub fn Stream.x_at(self, y: F64) -> F64 {
  @middle + @swing * (tau * y / @wavelength + @phase).sin()
}

// This is 1 in the middle of the stream, and falls to 0 at its edges.
fn Stream.strength_at(self, place: Vector) -> F64 { fade((place.x - @x_at(place.y)) / @half_width) }

fn Stream.flow_at(self, place: Vector) -> Vector {
  strength = @strength_at(place)
  if strength == 0.0 { return Vector {} }
  northward = Vector { x: @x_at(place.y - 1.0) - @x_at(place.y), y: -1.0 }
  northward.unit() * (@speed * strength)
}

pub fn Eddy.center(self, hours: F64) -> Vector {
  @home + toward(tau * hours / wander_hours + @home.y) * wander_radius
}

// The water is still at the center and at the rim, and runs at `swirl` between them.
fn Eddy.flow_at(self, place: Vector, hours: F64) -> Vector {
  offset = (place - @center(hours)) / @radius
  offset.sideways() * (2.6 * @swirl * fade(offset.length()))
}

// An eddy's warm water, where it lies at one moment.
pub type Warmth { center: Vector, radius: F64, heat: F64 }

// How fast this melts a wall of ice that's at `place`, and looks along `facing`. Ice that faces the
// center gets all of the heat, and ice on the far side gets none.
pub fn Warmth.melt_at(self, place: Vector, facing: Vector) -> F64 {
  to_center = @center - place
  exposure = max(0.0, facing.along(to_center.unit()))
  @heat * fade(to_center.length() / @radius) * exposure
}

fn fade(distance: F64) -> F64 { max(0.0, 1.0 - distance * distance) }

pub fn Sea.current_at(self, place: Vector, hours: F64) -> Vector {
  var current = Vector {}
  for stream in @streams { current += stream.flow_at(place) }
  for eddy in @eddies { current += eddy.flow_at(place, hours) }
  current
}

// How fast the open water melts ice here, on every side alike.
pub fn Sea.open_melt_at(self, place: Vector) -> F64 {
  northing = (1.0 - place.y / coast.length).clamp(0.0, 1.0)
  var melt = southern_melt + (northern_melt - southern_melt) * northing
  for stream in @streams {
    if stream.speed > 0.0 { melt *= 1.0 - stream_chill * stream.strength_at(place) }
  }

  melt
}

// The eddies that can melt anything within `reach` of a place.
pub fn Sea.warmth_near(self, place: Vector, reach: F64, hours: F64) -> List<Warmth> {
  @eddies
    .map(eddy => Warmth { center: eddy.center(hours), radius: eddy.radius, heat: eddy.heat })
    .filter(warmth => warmth.center.distance_to(place) < warmth.radius + reach)
}

// How the tug moves. It sits on the surface, so it feels the wind and the waves, and no deep
// current.
import ./coast { Shore }
import ./vector { Vector, north, toward, turn_between }

pub const full_thrust = 300.0
const turn_rate = 4.5

// The keel lets the hull slip ahead far more easily than sideways.
const drag_ahead = 1.35
const drag_abeam = 4.0

// The tug keeps this far from rock and ice.
const fender = 20.0

// The skipper's orders: the angle to steer, and the engine's power from 0 to 1.
pub data Helm { course: F64 = north, power: F64 = 0.0 }

pub data Tug { position: Vector, velocity: Vector = Vector {}, heading: F64 = north }

// The tug's mass is 1, so a force is also an acceleration.
pub fn Tug.steam(edit self, helm: Helm, force: Vector, hours: F64) {
  @heading += turn_between(@heading, helm.course).clamp(-turn_rate * hours, turn_rate * hours)
  ahead = toward(@heading)
  abeam = ahead.sideways()
  drag =
    ahead * (@velocity.along(ahead) * drag_ahead) + abeam * (@velocity.along(abeam) * drag_abeam)
  @velocity += (ahead * (full_thrust * helm.power) + force - drag) * hours
  @position += @velocity * hours
}

pub fn Tug.fend_off(edit self, shore: Shore) {
  overlap = fender - shore.clearance
  if overlap <= 0.0 { return }

  @position += shore.seaward * overlap
  @velocity += shore.seaward * max(0.0, -@velocity.along(shore.seaward))
}

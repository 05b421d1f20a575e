// The cable between the berg and the tug.
import ./vector { Vector }

// This is measured from the middle of the berg.
pub const length = 340.0

const stiffness = 12.0
const damping = 3.0

// The cable is a damped spring. Left to itself, the damping would shove back at a tug that's
// closing in on the berg, but a real cable only goes slack.
pub fn tension(span: F64, opening_speed: F64) -> F64 {
  claim result >= 0.0
  claim if span <= length { result == 0.0 }
  claim if length + 1.0 <= span <= 1e6 and 0.0 <= opening_speed <= 1e6 { result >= stiffness }

  force = (span - length) * stiffness + opening_speed * damping
  if span > length and force > 0.0 { force } else { 0.0 }
}

// The cable's force on the berg, given where the tug is and how it's moving, both as seen from the
// berg. The tug feels the opposite force.
pub fn pull(to_tug: Vector, tug_velocity: Vector) -> Vector {
  // No part of the force ever points away from the tug.
  claim not (to_tug.x >= 0.0 and result.x < 0.0) and not (to_tug.x <= 0.0 and result.x > 0.0)
  claim not (to_tug.y >= 0.0 and result.y < 0.0) and not (to_tug.y <= 0.0 and result.y > 0.0)
  claim if to_tug.length() <= length { result == Vector {} }

  span = to_tug.length()
  if span <= length { return Vector {} }
  to_tug * (tension(span, tug_velocity.along(to_tug) / span) / span)
}

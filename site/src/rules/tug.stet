// How the tug moves. It sits on the surface, so it feels the wind and the waves, and no deep
// current.
import ./coast { Shore }
import ./lean { leans }
import ./vector { Vector, north, toward, turn_between }

pub const full_thrust = 300.0
const turn_rate = 4.5

// The keel lets the hull slip ahead far more easily than sideways.
const drag_ahead = 1.35
const drag_abeam = 4.0

// The tug keeps this far from rock and ice.
pub const fender = 20.0

// The angle to steer, and the engine's power from 0 to 1.
pub data Helm { course: F64 = north, power: F64 = 0.0 }

pub data Tug { position: Vector, velocity: Vector = Vector {}, heading: F64 = north }

// The tug's mass is 1, so a force is also an acceleration.
pub fn Tug.steam(edit self, helm: Helm, force: Vector, hours: F64) {
  @heading += turn_between(@heading, helm.course).clamp(-turn_rate * hours, turn_rate * hours)
  ahead = toward(@heading)
  @velocity += (ahead * (full_thrust * helm.power) + force - @drag(ahead)) * hours
  @position += @velocity * hours
}

fn Tug.drag(self, ahead: Vector) -> Vector {
  abeam = ahead.sideways()
  ahead * (@velocity.along(ahead) * drag_ahead) + abeam * (@velocity.along(abeam) * drag_abeam)
}

// This is `steam` in a form that a claim can call.
pub fn Tug.steamed(self, helm: Helm, force: Vector, hours: F64) -> Tug {
  var tug = copy self
  tug.steam(helm, force, hours)
  tug
}

// A tug gives way to a force, and never goes against it.
pub proof fn gives_way(
  tug: Tug,
  helm: Helm,
  force: Vector,
  plain: Vector,
  hours: F64,
  way: Vector,
) {
  require leans(force, plain, way), hours > 0.0

  spec alone = tug.steamed(helm, plain, hours)
  claim leans(tug.steamed(helm, force, hours).velocity, alone.velocity, way)

  ahead = toward(alone.heading)
  (thrust, drag) = (ahead * (full_thrust * helm.power), tug.drag(ahead))
  (net, plain_net) = (thrust + force - drag, thrust + plain - drag)
  lean.after_adding(force, plain, way, thrust)
  lean.after_subtracting(thrust + force, thrust + plain, way, drag)
  lean.after_scaling(net, plain_net, way, hours)
  lean.after_adding(net * hours, plain_net * hours, way, tug.velocity)
}

pub fn Tug.fend_off(edit self, shore: Shore) {
  claim if shore.clearance >= fender { identical(self, old self) }

  overlap = fender - shore.clearance
  if overlap <= 0.0 { return }

  @position += shore.seaward * overlap
  @velocity += shore.seaward * max(0.0, -@velocity.along(shore.seaward))
}

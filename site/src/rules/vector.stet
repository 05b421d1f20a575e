import math { pi, tau }

// A place, a velocity or a force. As on a canvas, x grows to the east and y to the south, so angles
// are radians clockwise from east.
pub data Vector { x: F64 = 0.0, y: F64 = 0.0 }
pub Vector is vector

pub const north = -pi / 2.0

// The vector of length 1 that points at this angle.
pub fn toward(angle: F64) -> Vector { Vector { x: angle.cos(), y: angle.sin() } }

// The shorter way round from one angle to another, which is positive if it's clockwise.
pub fn turn_between(from: F64, to: F64) -> F64 { (to - from + pi).floor_mod(tau) - pi }

// An angle as a compass gives it, in whole degrees clockwise from north.
pub fn compass_degrees(angle: F64) -> Int {
  claim 0 <= result < 360

  (angle - north).to_degrees().round().to_int_clamped().floor_mod(360)
}

pub fn Vector.along(self, other: Vector) -> F64 { @x * other.x + @y * other.y }
pub fn Vector.length(self) -> F64 { @along(self).sqrt() }
pub fn Vector.distance_to(self, other: Vector) -> F64 { (other - self).length() }
pub fn Vector.angle(self) -> F64 { @y.atan2(@x) }

// The distance to the nearest point on the straight line between two others.
pub fn Vector.distance_to_segment(self, from: Vector, to: Vector) -> F64 {
  way = (to - from).unit()
  @distance_to(from + way * (self - from).along(way).clamp(0.0, from.distance_to(to)))
}

// A vector of zero has no direction, and stays zero.
pub fn Vector.unit(self) -> Vector {
  length = @length()
  if length == 0.0 { self } else { self / length }
}

// The same vector, turned a quarter of the way round clockwise.
pub fn Vector.sideways(self) -> Vector { Vector { x: -@y, y: @x } }

pub fn Vector.turned(self, angle: F64) -> Vector { self * angle.cos() + @sideways() * angle.sin() }

expect compass_degrees(north) == 0 and compass_degrees(0.0) == 90 and compass_degrees(pi) == 270
expect turn_between(0.1, tau - 0.1).is_near(-0.2, 1e-9)
expect toward(north).turned(pi / 2.0).distance_to(Vector { x: 1.0 }) < 1e-9
expect Vector { x: 5.0, y: 2.0 }.distance_to_segment(Vector {}, Vector { x: 9.0 }) == 2.0
expect Vector { x: 4.0, y: 4.0 }.distance_to_segment(Vector {}, Vector { x: 1.0 }) == 5.0
expect Vector { x: 3.0, y: 4.0 }.distance_to_segment(Vector {}, Vector {}) == 5.0

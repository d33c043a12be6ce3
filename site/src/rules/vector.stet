// A place or a direction on the ground, in meters. As on a map, x runs east and y runs south, so a
// positive angle turns to the right.
pub data Vector { x: F64 = 0.0, y: F64 = 0.0 }
pub Vector is vector

pub fn Vector.at_angle(radians: F64) -> Vector { Vector { x: radians.cos(), y: radians.sin() } }

pub fn Vector.dot(self, other: Vector) -> F64 { @x * other.x + @y * other.y }

// This is positive if the other direction points to the right of this one.
pub fn Vector.cross(self, other: Vector) -> F64 { @x * other.y - @y * other.x }

pub fn Vector.length(self) -> F64 { @dot(self).sqrt() }
pub fn Vector.angle(self) -> F64 { @y.atan2(@x) }
pub fn Vector.to_the_right(self) -> Vector { Vector { x: -@y, y: @x } }
pub fn Vector.distance_to(self, other: Vector) -> F64 { (other - self).length() }
pub fn Vector.mix(self, other: Vector, share: F64) -> Vector { self + (other - self) * share }

// A vector of zero has no direction, and stays zero.
pub fn Vector.unit(self) -> Vector {
  length = @length()
  if length == 0.0 { self } else { self / length }
}

// The distance to the nearest point of the line between two places.
pub fn Vector.distance_to_line(self, start: Vector, end: Vector) -> F64 {
  along = end - start
  reach = along.dot(self - start)
  if reach <= 0.0 { return @distance_to(start) }
  @distance_to(start.mix(end, min(reach / along.dot(along), 1.0)))
}

expect Vector { x: 1.0, y: 3.0 }.distance_to_line(Vector {}, Vector { x: 4.0 }) == 3.0
expect Vector { x: -4.0, y: 3.0 }.distance_to_line(Vector {}, Vector { x: 4.0 }) == 5.0
expect Vector { x: 8.0, y: 3.0 }.distance_to_line(Vector {}, Vector { x: 4.0 }) == 5.0
expect Vector { x: 4.0, y: 3.0 }.distance_to_line(Vector {}, Vector {}) == 5.0

pub fn Vector.step_toward(self, goal: Vector, stride: F64) -> Vector {
  distance = @distance_to(goal)
  if distance <= stride { goal } else { @mix(goal, stride / distance) }
}

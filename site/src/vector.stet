// A point or a direction as seen from the side. x runs toward the shore, and y runs up.
pub data Vector { x: F64 = 0.0, y: F64 = 0.0 }
pub Vector is vector

// The direction that is this many radians counterclockwise from the x axis.
pub fn Vector.at_angle(angle: F64) -> Vector { Vector { x: angle.cos(), y: angle.sin() } }

pub fn Vector.dot(self, other: Vector) -> F64 { @x * other.x + @y * other.y }
pub fn Vector.cross(self, other: Vector) -> F64 { @x * other.y - @y * other.x }
pub fn Vector.length(self) -> F64 { (@x * @x + @y * @y).sqrt() }
pub fn Vector.angle(self) -> F64 { @y.atan2(@x) }

// A quarter turn counterclockwise.
pub fn Vector.normal(self) -> Vector { Vector { x: -@y, y: @x } }

// Turns this by the angle of `heading`, whose length is 1.
pub fn Vector.turned(self, heading: Vector) -> Vector {
  Vector { x: @x * heading.x - @y * heading.y, y: @x * heading.y + @y * heading.x }
}

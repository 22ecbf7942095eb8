// A position or a velocity on the ground, with y pointing down the screen.
pub data Vector { x: F64 = 0.0, y: F64 = 0.0 }
pub Vector is vector

pub fn at(x: F64, y: F64) -> Vector { Vector { x, y } }

pub fn Vector.polar(angle: F64, length: F64) -> Vector {
  Vector { x: angle.cos() * length, y: angle.sin() * length }
}

pub fn Vector.dot(self, other: Vector) -> F64 { @x * other.x + @y * other.y }
pub fn Vector.length(self) -> F64 { @dot(self).sqrt() }
pub fn Vector.distance_to(self, other: Vector) -> F64 { (other - self).length() }

// The point that's this share of the way to another.
pub fn Vector.toward(self, other: Vector, share: F64) -> Vector { self + (other - self) * share }

pub fn Vector.limited_to(self, limit: F64) -> Vector {
  length = @length()
  if length > limit { self * (limit / length) } else { self }
}

expect at(6.0, 8.0).limited_to(5.0) == at(3.0, 4.0)
expect at(0.0, 0.0).limited_to(0.0) == at(0.0, 0.0)

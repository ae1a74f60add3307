// A position or a velocity. The origin is in the middle of the gap, level with the tip of the near
// bough, and y points down.
pub data Vector { x: F64 = 0.0, y: F64 = 0.0 }
pub Vector is vector

pub fn Vector.length(self) -> F64 { (@x * @x + @y * @y).sqrt() }

// The direction of a rope that has swung `angle` radians from straight down, toward the far tree.
pub fn hanging_at(angle: F64) -> Vector { Vector { x: angle.sin(), y: angle.cos() } }

// A quarter turn, from pointing down to pointing toward the far tree.
pub fn Vector.turned(self) -> Vector { Vector { x: @y, y: -@x } }

// The same direction with a length of 1. A vector of zero has no direction, and stays zero.
pub fn Vector.unit(self) -> Vector {
  if @length() == 0.0 { self } else { self / @length() }
}

pub fn Vector.toward(self, other: Vector, share: F64) -> Vector { self + (other - self) * share }
pub fn Vector.stretched(self, by: Vector) -> Vector { Vector { x: @x * by.x, y: @y * by.y } }

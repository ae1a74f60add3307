// A position or a velocity. The origin is in the middle of the gap, level with the tip of the near
// bough, and y points down.
pub data Vector { x: F64 = 0.0, y: F64 = 0.0 }
pub Vector is vector

pub fn Vector.length(self) -> F64 { (@x * @x + @y * @y).sqrt() }

// The direction of a rope that has swung `angle` radians from straight down, toward the far tree.
pub fn hanging_at(angle: F64) -> Vector { Vector { x: angle.sin(), y: angle.cos() } }

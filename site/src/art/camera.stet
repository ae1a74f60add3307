// Fits the clearing to a canvas of any shape.
import ../rules/vector { Vector }

// `width` and `height` are the canvas's pixels, and `scale` is the pixels to one of the rules'
// units.
pub data Camera { width: F64, height: F64, scale: F64, center: Vector }

// A wide window shows both trees whole. A narrow one keeps the gap large, and crops the trunks.
pub fn Camera.new(width: F64, height: F64) -> Camera {
  across = (width / height * 760.0).clamp(760.0, 1180.0)
  Camera { width, height, scale: min(width / across, height / 720.0), center: Vector { y: 100.0 } }
}

pub fn Camera.to_pixels(self, point: Vector) -> Vector {
  (point - @center) * @scale + Vector { x: @width, y: @height } / 2.0
}

pub fn Camera.left(self) -> F64 { @center.x - @width / @scale / 2.0 }
pub fn Camera.right(self) -> F64 { @center.x + @width / @scale / 2.0 }
pub fn Camera.top(self) -> F64 { @center.y - @height / @scale / 2.0 }
pub fn Camera.bottom(self) -> F64 { @center.y + @height / @scale / 2.0 }

test "the whole of a leap is in view, whatever the window" (width: u8, height: u8) {
  camera = Camera(200.0 + F64(width) * 15.0, 200.0 + F64(height) * 10.0)
  expect camera.left() <= -379.0 and camera.right() >= 379.0
  expect camera.top() <= -259.0 and camera.bottom() >= 459.0
}

// Fits the clearing to a canvas of any shape.
import ../rules/vector { Vector }

// `width` and `height` are the canvas's pixels, and `scale` is the pixels to one of the rules'
// units.
pub data Camera { width: F64, height: F64, scale: F64, center: Vector }

// These just take in the largest family at rest, from the end of the line to the farthest seat.
const family_left = -483.0
const family_right = 530.0

// A wide window shows both trees whole. A narrower one keeps the gap large, and crops the trunks.
// An upright one shows the whole family, and no more.
pub fn Camera.new(width: F64, height: F64) -> Camera {
  (across, x) = if width < height {
    (family_right - family_left, (family_left + family_right) / 2.0)
  } else {
    ((width / height * 760.0).clamp(760.0, 1180.0), 0.0)
  }

  scale = min(width / across, height / 720.0)

  // A tall window's spare room goes to the sky.
  Camera { width, height, scale, center: Vector { x, y: min(100.0, 790.0 - height / scale / 2.0) } }
}

// How many pixels to the right a narrow window has to move, to see everyone on the far bough.
pub fn Camera.room_to_pan(self) -> F64 { (max(590.0 - @right(), 0.0) * @scale).floor() }

pub fn Camera.panned(self, pixels: F64) -> Camera {
  Camera { ..self, center: @center + Vector { x: pixels / @scale } }
}

// All that this camera sees as it pans.
pub fn Camera.panorama(self) -> Camera {
  Camera { ..@panned(@room_to_pan() / 2.0), width: @width + @room_to_pan() }
}

pub fn Camera.to_pixels(self, point: Vector) -> Vector {
  (point - @center) * @scale + Vector { x: @width, y: @height } / 2.0
}

pub fn Camera.left(self) -> F64 { @center.x - @width / @scale / 2.0 }
pub fn Camera.right(self) -> F64 { @center.x + @width / @scale / 2.0 }
pub fn Camera.top(self) -> F64 { @center.y - @height / @scale / 2.0 }
pub fn Camera.bottom(self) -> F64 { @center.y + @height / @scale / 2.0 }

test "the whole of a leap is in view, whatever the window" (width: u8, height: u8) {
  camera = Camera(200.0 + F64(width) * 15.0, 200.0 + F64(height) * 10.0)
  expect camera.left() <= -379.0 and camera.right() >= 379.0
  expect camera.top() <= -259.0 and camera.bottom() >= 459.0
  expect camera.panorama().left().is_near(camera.left(), 1e-6)
  expect camera.panorama().right().is_near(camera.panned(camera.room_to_pan()).right(), 1e-6)
}

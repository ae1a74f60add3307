// Small shapes that all the drawings share.
import browser
import math { tau }
import ../rules/vector { Vector, hanging_at }
import ./camera { Camera }

pub type Pen = CanvasRenderingContext2D

// From here on the pen draws in the rules' units.
pub fn look_through(pen: Pen, camera: Camera) {
  origin = camera.to_pixels(Vector {})
  pen.set_transform(camera.scale, 0, 0, camera.scale, origin.x, origin.y)
  pen.line_cap = :round
  pen.line_join = :round
}

pub fn dot(pen: Pen, at: Vector, radius: F64) {
  pen.begin_path()
  pen.arc(at.x, at.y, radius, 0, tau)
  pen.fill()
}

pub fn trace_line(pen: Pen, points: [Vector]) {
  pen.begin_path()
  for point in points { pen.line_to(point.x, point.y) }
}

pub fn stroke_line(pen: Pen, points: [Vector], width: F64) {
  trace_line(pen, points)
  pen.line_width = width
  pen.stroke()
}

// Adds a pointed leaf to the pen's path. At an angle of 0 it hangs straight down from its stalk.
pub fn trace_leaf(pen: Pen, stalk: Vector, angle: F64, length: F64, girth: F64 = 0.3) {
  axis = hanging_at(angle) * length
  tip = stalk + axis
  left = stalk + axis * 0.4 + axis.turned() * girth
  right = stalk + axis * 0.4 - axis.turned() * girth
  pen.move_to(stalk.x, stalk.y)
  pen.quadratic_curve_to(left.x, left.y, tip.x, tip.y)
  pen.quadratic_curve_to(right.x, right.y, stalk.x, stalk.y)
}

// A number from 0 to 1 that looks random, but is always the same for the same arguments.
pub fn scatter(index: Int, salt: Int) -> F64 {
  ((F64(index) * 127.1 + F64(salt) * 311.7).sin() * 43758.5453).floor_mod(1.0)
}

// All that lies behind the two boughs. It never moves, so it's painted once and kept.
import browser
import math { pi, tau }
import ../rules/vector { Vector, hanging_at }
import ./brush { Pen, dot, scatter, stroke_line, trace_leaf, trace_line }
import ./camera { Camera }
import ./theme { Theme }

pub fn paint_backdrop(pen: Pen, camera: Camera, theme: Theme) {
  paint_sky(pen, camera, theme)
  if theme.has_stars { paint_stars(pen, camera, theme) }
  paint_sun(pen, theme)
  for layer in 0..4 { paint_ridge(pen, camera, theme, layer) }
  for side in [-1.0, 1.0] {
    paint_neighbor(pen, theme, side * 930.0, distance: 0.5)
    paint_neighbor(pen, theme, side * 700.0, distance: 0.28)
  }
}

fn paint_sky(pen: Pen, camera: Camera, theme: Theme) {
  sky = pen.create_linear_gradient(0, min(camera.top(), -260.0), 0, 190)
  sky.add_color_stop(0, theme.sky.css())
  sky.add_color_stop(1, theme.mist.css())
  pen.fill_style = sky
  fill_view(pen, camera)
}

pub fn fill_view(pen: Pen, camera: Camera) {
  width = camera.right() - camera.left()
  pen.fill_rect(camera.left(), camera.top(), width, camera.bottom() - camera.top())
}

fn paint_stars(pen: Pen, camera: Camera, theme: Theme) {
  for star in 0..160 {
    height = scatter(star, 2)
    x = camera.left() + scatter(star, 1) * (camera.right() - camera.left())
    pen.fill_style = theme.sun.css(alpha: height * 0.8)
    dot(pen, Vector { x, y: height * camera.top() }, 0.6 + scatter(star, 3))
  }
}

fn paint_sun(pen: Pen, theme: Theme) {
  at = theme.sun_at
  glow = pen.create_radial_gradient(at.x, at.y, 110, at.x, at.y, 340)
  glow.add_color_stop(0, theme.sun.css(alpha: 0.36))
  glow.add_color_stop(1, theme.sun.css(alpha: 0.0))
  pen.fill_style = glow
  dot(pen, at, 340.0)
  pen.fill_style = theme.sun.css(alpha: 0.85)
  dot(pen, at, 112.0)
}

// A range of limestone hills, which fades into the mist at its foot. Layer 0 is the farthest.
fn paint_ridge(pen: Pen, camera: Camera, theme: Theme, layer: Int) {
  foot = 230.0 + F64(layer) * 62.0
  color = theme.haze(0.88 - F64(layer) * 0.13)
  fade = pen.create_linear_gradient(0, foot - 130.0, 0, foot + 70.0)
  fade.add_color_stop(0, color.css())
  fade.add_color_stop(1, color.toward(theme.mist, 0.7).css())
  pen.fill_style = fade

  var outline: List<Vector> = [Vector { x: camera.left(), y: camera.bottom() }]
  var x = (camera.left() / 4.0).floor() * 4.0
  while x < camera.right() + 4.0 {
    outline.push(Vector { x, y: foot - ridge_height(x, layer, theme.hills) })
    x += 4.0
  }

  outline.push(Vector { x, y: camera.bottom() })
  trace_line(pen, outline)
  pen.fill()
}

// The hills stand lower behind the gap, so that a leap is seen against the sky.
fn ridge_height(x: F64, layer: Int, hills: F64) -> F64 {
  shift = hills + F64(layer) * 2.3
  peaks = 0.5 + 0.3 * (x / 61.0 + shift).sin() + 0.2 * (x / 137.0 + shift * 3.0).sin()
  treetops = (x / 7.0 + 2.0 * (x / 23.0).sin()).sin().abs() * F64(layer) * 1.8
  valley = 0.4 + min(x.abs() / 520.0, 1.0)
  peaks.pow(1.4) * valley * (210.0 - F64(layer) * 36.0) + treetops
}

// A tall tree at the edge of the clearing, whose crown frames the sky.
fn paint_neighbor(pen: Pen, theme: Theme, x: F64, distance: F64) {
  inward = -x.sign()
  seed = (x + 2000.0).to_int_clamped()
  pen.stroke_style = theme.haze(distance).css()
  stroke_line(pen, [Vector { x, y: 1200.0 }, Vector { x: x + inward * 30.0, y: -1200.0 }], 40.0)
  for limb in 0..9 {
    start = Vector { x: x + inward * 18.0, y: -110.0 - F64(limb) * 95.0 }
    reach = (130.0 + 200.0 * scatter(limb, seed)) * if limb % 3 == 1 { -inward } else { inward }
    end = start + Vector { x: reach, y: -130.0 }
    pen.line_width = 8
    pen.begin_path()
    pen.move_to(start.x, start.y)
    pen.quadratic_curve_to(start.x + reach * 0.3, end.y + 20.0, end.x, end.y)
    pen.stroke()
    pen.fill_style = theme.haze(distance + 0.08 * scatter(limb, seed + 1)).css()
    paint_foliage(pen, end, seed + limb * 7)
    paint_foliage(pen, (start + end) / 2.0 - Vector { y: 55.0 }, seed + limb * 7 + 3)
  }
}

fn paint_foliage(pen: Pen, center: Vector, seed: Int) {
  pen.begin_path()
  for leaf in 0..150 {
    spoke = hanging_at(scatter(leaf, seed) * tau) * scatter(leaf, seed + 1).sqrt()
    stalk = center + Vector { x: spoke.x * 105.0, y: spoke.y * 34.0 - 10.0 }
    trace_leaf(pen, stalk, spoke.x * 1.1 + (scatter(leaf, seed + 2) - 0.5) * pi / 2.0, 27.0)
  }

  pen.fill()
}

// The undergrowth that lies in front of everything, and breaks a gibbon's fall.
import browser
import math { pi }
import ../rules/vector { Vector, hanging_at }
import ./brush { Pen, scatter, trace_leaf }
import ./camera { Camera }
import ./theme { Theme }

// A gibbon that's below this is out of sight.
pub const thicket_top = 430.0

pub fn paint_thicket(pen: Pen, camera: Camera, theme: Theme) {
  for row in 0..3 {
    ground = thicket_top - 12.0 + F64(row) * 34.0
    pen.fill_style = theme.haze(0.2 - F64(row) * 0.1).css()
    pen.fill_rect(camera.left(), ground, camera.right() - camera.left(), camera.bottom())
    first = (camera.left() / 46.0).to_int_clamped() - 2
    last = (camera.right() / 46.0).to_int_clamped() + 2
    for plant in first..=last {
      x = (F64(plant) + scatter(plant, row)) * 46.0
      height = (44.0 + 42.0 * scatter(plant, row + 5)) * (0.8 + min(x.abs() / 700.0, 0.8))
      paint_fern(pen, Vector { x, y: ground + 8.0 }, height, plant * 3 + row)
    }
  }
}

fn paint_fern(pen: Pen, root: Vector, height: F64, seed: Int) {
  pen.begin_path()
  for frond in 0..5 {
    lean = (F64(frond) - 2.0) * 0.42 + (scatter(frond, seed) - 0.5) * 0.4
    var at = root
    for step in 0..8 {
      // The frond arches outward, and its leaflets shrink toward its tip.
      heading = pi - lean * (1.0 + F64(step) * 0.17)
      at += hanging_at(heading) * (height / 8.0)
      length = height * 0.3 * (1.0 - F64(step) * 0.09)
      for turn in [-0.9, 0.9] { trace_leaf(pen, at, heading + turn, length) }
    }
  }

  pen.fill()
}

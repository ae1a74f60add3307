// Draws a leaning tree along its bough's own curve. Its leaves and vines answer only to the wind
// and to the bough's speed.
import browser
import math { pi }
import ../rules/bough { Bough }
import ../rules/vector { Vector, hanging_at }
import ./brush { Pen, scatter, stroke_line, trace_leaf, trace_line }
import ./color { Color }
import ./theme { Theme }

const segments = 40

// A limb that leaves the trunk at `along`, and ends in a clump of leaves. `reach` is for the near
// tree, and is mirrored for the far one.
data Fork { along: F64, reach: Vector }

const forks = [
  Fork { along: 0.36, reach: Vector { x: -95.0, y: -215.0 } },
  Fork { along: 0.43, reach: Vector { x: -5.0, y: -265.0 } },
  Fork { along: 0.5, reach: Vector { x: 75.0, y: -255.0 } },
]

// Half the tree's thickness.
pub fn girth(along: F64) -> F64 { 2.6 + 36.0 * (1.0 - along).pow(1.45) }

// The direction from the middle of the wood to its upper, outer side.
pub fn outward(bough: Bough, along: F64) -> Vector {
  onward = bough.point(along + 0.01) - bough.point(along)
  onward.turned().unit() * bough.side.toward_gap
}

// Where a gibbon's feet go.
pub fn bark_at(bough: Bough, along: F64) -> Vector {
  bough.point(along) + outward(bough, along) * girth(along)
}

pub fn draw_tree(pen: Pen, bough: Bough, theme: Theme, wind: F64) {
  trail = wind * 0.022 - bough.tip_velocity().x * 0.0016
  draw_vines(pen, bough, theme, trail)
  for fork in forks { draw_fork(pen, bough, theme, fork, trail) }
  draw_sprigs(pen, bough, theme, trail, row: 0)
  bark = theme.shade.toward(theme.mist, 0.1)
  pen.fill_style = bark.toward(theme.sun, 0.3).css()
  fill_wood(pen, bough, 1.0)
  pen.fill_style = bark.css()
  fill_wood(pen, bough, 0.7)
  draw_sprigs(pen, bough, theme, trail, row: 1)
}

// Fills the wood from its underside to `top`, which is 1 for all of it.
pub fn fill_wood(pen: Pen, bough: Bough, top: F64) {
  var upper = List<Vector>(), lower = List<Vector>()
  for segment in 0..=segments {
    along = F64(segment) / F64(segments)
    knot = 1.0 + 0.07 * (along * 41.0).sin()
    across = outward(bough, along) * (girth(along) * knot)
    upper.push(bough.point(along) + across * top)
    lower.push(bough.point(along) - across)
  }

  trace_line(pen, upper + lower.reversed())
  pen.fill()
}

fn draw_fork(pen: Pen, bough: Bough, theme: Theme, fork: Fork, trail: F64) {
  root = bough.point(fork.along)
  inward = bough.side.toward_gap
  end = root + Vector { x: (fork.reach.x + bough.bend * 0.15) * inward, y: fork.reach.y }
  knee = (root + end) / 2.0 - Vector { x: 42.0 * inward }
  pen.fill_style = theme.shade.toward(theme.mist, 0.1).css()
  pen.begin_path()
  pen.move_to(root.x - 11.0, root.y)
  pen.quadratic_curve_to(knee.x - 5.0, knee.y, end.x, end.y)
  pen.quadratic_curve_to(knee.x + 5.0, knee.y, root.x + 11.0, root.y)
  pen.fill()
  for row in 0..2 {
    seed = (fork.along * 100.0 + inward * 9.0).to_int_clamped() + row * 3
    pen.fill_style = leaf_color(theme, row).css()
    pen.begin_path()
    for sprig in 0..7 {
      spread = F64(sprig - 3) * 0.5 + (scatter(sprig, seed) - 0.5) * 0.5
      stalk = end + Vector { x: -spread * 16.0, y: F64(1 - row) * 14.0 }
      trace_sprig(pen, stalk, pi + spread * 1.2 - trail * 0.5, 0.55 + 0.35 * spread.abs())
    }

    pen.fill()
  }
}

// Row 0 is in the shade, behind row 1.
fn leaf_color(theme: Theme, row: Int) -> Color {
  if row == 0 { theme.leaf.toward(theme.shade, 0.45) } else { theme.leaf }
}

fn draw_vines(pen: Pen, bough: Bough, theme: Theme, trail: F64) {
  color = theme.haze(0.16).css()
  pen.stroke_style = color
  pen.fill_style = color
  seed = 20 + Int(bough.side)
  for vine in 0..4 {
    along = 0.5 + F64(vine) * 0.055
    var points: List<Vector> = [bough.point(along)]
    for link in 0..6 + (scatter(vine, seed) * 12.0).to_int_clamped() {
      curl = 0.13 * (F64(link + vine * 3) * 0.9).sin()
      points.push(points[link] + hanging_at(trail * along * F64(link) * 0.09 + curl) * 14.0)
    }

    stroke_line(pen, points, 1.6)
    pen.begin_path()
    for link, point in points {
      trace_leaf(pen, point, if link % 2 == 0 { 0.9 } else { -0.9 }, 13.0)
    }

    pen.fill()
  }
}

// Twigs of leaves that hang under the bough. They stop short of the tip, to leave room to swing.
fn draw_sprigs(pen: Pen, bough: Bough, theme: Theme, trail: F64, row: Int) {
  pen.fill_style = leaf_color(theme, row).css()
  seed = row * 2 + Int(bough.side)
  pen.begin_path()
  for sprig in 0..13 {
    along = 0.42 + (F64(sprig) + scatter(sprig, seed)) * 0.04
    heading = (scatter(sprig, seed + 4) * 1.5 - 0.4) * bough.side.toward_gap + trail * along
    size = (1.45 - along) * if row == 0 { 1.35 } else { 1.0 }
    trace_sprig(pen, bough.point(along) - outward(bough, along) * girth(along), heading, size)
  }

  trace_sprig(pen, bough.point(0.995), 2.2 * bough.side.toward_gap - trail + F64(row), 0.5)
  pen.fill()
}

fn trace_sprig(pen: Pen, root: Vector, heading: F64, size: F64) {
  stem = hanging_at(heading) * (15.0 * size)
  trace_leaf(pen, root, heading, 50.0 * size, girth: 0.035)
  for pair in 0..3 {
    for turn in [-0.85, 0.85] {
      trace_leaf(pen, root + stem * (F64(pair) + 0.5), heading + turn, 27.0 * size)
    }
  }

  trace_leaf(pen, root + stem * 2.7, heading, 30.0 * size)
}

// Draws the guide: a fan under the tip that shows where to let go, and the leap that would follow.
import browser
import math { pi }
import ../rules/crossing { Crossing }
import ../rules/guide { Blade, Guide }
import ../rules/leap { launch, widest_angle }
import ../rules/vector { Vector, hanging_at }
import ./brush { Pen, dot }
import ./color { hex }

const gold = hex(0xffa800)
const silver = hex(0xffffff)
const ink = hex(0x12302f)

pub fn draw_fan(pen: Pen, crossing: Crossing, guide: Guide) {
  :swinging(_, swing) = crossing.turn else return
  gibbon = crossing.troop.line[0]
  tip = crossing.clearing.near.tip()
  radius = gibbon.reach() * 1.5 + 40.0
  pen.stroke_style = ink.css(alpha: 0.22 * swing.effort)
  stroke_arc(pen, tip, radius, -widest_angle, widest_angle, 1.5)
  for blade in guide.blades() { draw_blade(pen, tip, radius, blade) }

  // A bead runs round the rim, since it's easier to time than a whole gibbon.
  is_open = guide.is_open(crossing.now())
  bead = tip + hanging_at(swing.angle()) * radius
  pen.fill_style = ink.css(alpha: swing.effort)
  dot(pen, bead, if is_open { 9.0 } else { 6.0 })
  pen.fill_style = silver.css(alpha: swing.effort)
  dot(pen, bead, if is_open { 6.5 } else { 3.5 })
  if is_open { draw_path(pen, crossing) }
}

fn draw_blade(pen: Pen, tip: Vector, radius: F64, blade: Blade) {
  (from, to) = (blade.from, blade.to)
  color = if blade.lends_enough { gold } else { silver }
  glow = pen.create_radial_gradient(tip.x, tip.y, 0, tip.x, tip.y, radius)
  glow.add_color_stop(0, color.css(alpha: 0.05))
  glow.add_color_stop(1, color.css(alpha: 0.7))
  pen.fill_style = glow
  trace_arc(pen, tip, radius, from, to)
  pen.line_to(tip.x, tip.y)
  pen.fill()
  pen.stroke_style = ink.css(alpha: 0.55)
  stroke_arc(pen, tip, radius, from, to, 10.0)
  pen.stroke_style = color.css()
  stroke_arc(pen, tip, radius, from, to, 7.5)
}

// The start of the flight, if the player let go now.
fn draw_path(pen: Pen, crossing: Crossing) {
  :swinging(_, swing) = crossing.turn else return
  flight = launch(crossing.troop.line[0], swing, crossing.clearing.near)
  for ticks in 8..80 by 5 {
    pen.fill_style = ink.css(alpha: 0.55 * (1.0 - F64(ticks) / 85.0))
    dot(pen, flight.after(ticks).position, 2.6)
  }
}

fn stroke_arc(pen: Pen, center: Vector, radius: F64, from: F64, to: F64, width: F64) {
  trace_arc(pen, center, radius, from, to)
  pen.line_width = width
  pen.stroke()
}

// A swing's angles start from straight down, and a canvas's start from the right.
fn trace_arc(pen: Pen, center: Vector, radius: F64, from: F64, to: F64) {
  pen.begin_path()
  pen.arc(center.x, center.y, radius, pi / 2.0 - max(from, to), pi / 2.0 - min(from, to))
}

// Draws one gibbon in a pose.
import browser
import math { tau }
import ../rules/vector { Vector, hanging_at }
import ./brush { Pen, dot, stroke_line, trace_leaf }
import ./coat { Coat }
import ./color { hex }
import ./pose { Pose, arm_length, joint, leg_length }

const skin = hex(0x241b1a)

// The shoulder, the elbow and the hand, or the hip, the knee and the foot.
pub type Limb = [Vector; 3]

pub fn arms_of(pose: Pose, size: F64) -> [Limb; 2] {
  length = arm_length * size
  [
    [pose.chest, joint(pose.chest, pose.lead_hand, length, -pose.facing), pose.lead_hand],
    [pose.chest, joint(pose.chest, pose.trail_hand, length, pose.facing), pose.trail_hand],
  ]
}

fn leg_to(foot: Vector, pose: Pose, size: F64) -> Limb {
  [pose.hips, joint(pose.hips, foot, leg_length * size, pose.facing), foot]
}

pub fn draw_gibbon(pen: Pen, pose: Pose, size: F64, coat: Coat) {
  // A dark edge all round keeps a pale gibbon clear of a pale sky.
  edge = coat.fur.darker(0.55)
  draw_body(pen, pose, size, Coat { ..coat, fur: edge, hands: edge }, swell: 2.2)
  draw_body(pen, pose, size, coat, swell: 0.0)
  draw_face(pen, pose, head_radius(size), coat)
}

// A young gibbon's head is large for its body.
fn head_radius(size: F64) -> F64 { 4.2 + 8.0 * size }

fn draw_body(pen: Pen, pose: Pose, size: F64, coat: Coat, swell: F64) {
  [lead_arm, trail_arm] = arms_of(pose, size)
  shaded = Coat { ..coat, fur: coat.fur.darker(0.16) }
  draw_limb(pen, lead_arm, 7.5 * size + swell, shaded)
  draw_limb(pen, leg_to(pose.lead_foot, pose, size), 9.0 * size + swell, shaded)
  pen.stroke_style = coat.fur.css()
  stroke_line(pen, [pose.chest, pose.hips], 19.0 * size + swell)
  stroke_line(
    pen,
    [pose.chest.toward(pose.hips, 0.15), pose.chest.toward(pose.hips, 0.55)],
    24.0 * size + swell,
  )
  draw_limb(pen, leg_to(pose.trail_foot, pose, size), 9.5 * size + swell, coat)
  draw_limb(pen, trail_arm, 8.0 * size + swell, coat)
  pen.fill_style = coat.fur.css()
  draw_head(pen, pose.head, head_radius(size) + swell / 2.0)
}

fn draw_limb(pen: Pen, limb: Limb, width: F64, coat: Coat) {
  [root, middle, end] = limb
  wrist = middle.toward(end, 0.84)
  pen.stroke_style = coat.fur.css()
  stroke_line(pen, [root, middle], width)
  stroke_line(pen, [middle, wrist], width * 0.82)
  pen.stroke_style = coat.hands.css()
  stroke_line(pen, [wrist, end + (end - wrist).unit().turned() * -1.5], width * 0.66)
}

fn draw_head(pen: Pen, center: Vector, radius: F64) {
  dot(pen, center, radius * 0.94)
  pen.begin_path()
  for tuft in 0..14 {
    angle = F64(tuft) / 14.0 * tau
    trace_leaf(pen, center + hanging_at(angle) * (radius * 0.4), angle, radius * 0.74, girth: 0.7)
  }

  pen.fill()
}

// The face is drawn in a head whose radius is 1, and turned a little to the side that it's facing.
fn draw_face(pen: Pen, pose: Pose, radius: F64, coat: Coat) {
  neck = pose.chest - pose.hips
  pen.save()
  pen.translate(pose.head.x, pose.head.y)
  pen.rotate(neck.x.atan2(-neck.y) * 0.4)
  pen.scale(radius, radius)
  pen.translate(0.2 * pose.facing, 0.08)
  pen.fill_style = coat.trim.css()
  match coat.marking {
    :ring => oval(pen, 0.0, 0.0, 0.7, 0.74)
    :brows => for side in [-1.0, 1.0] { oval(pen, side * 0.27, -0.3, 0.36, 0.28) }
    :cheeks => for side in [-1.0, 1.0] { oval(pen, side * 0.4, 0.24, 0.36, 0.44) }
  }

  pen.fill_style = skin.css()
  oval(pen, 0.0, 0.2, 0.36, 0.38)
  for side in [-1.0, 1.0] { oval(pen, side * 0.22, -0.12, 0.3, 0.3) }
  pen.fill_style = "#6b5650"
  oval(pen, 0.04 * pose.facing, 0.28, 0.17, 0.11)
  pen.fill_style = "#fff8ec"
  for side in [-1.0, 1.0] {
    oval(pen, side * 0.22 + 0.04 * pose.facing, -0.13, 0.075, 0.085)
  }

  pen.restore()
}

fn oval(pen: Pen, x: F64, y: F64, width: F64, height: F64) {
  pen.begin_path()
  pen.ellipse(x, y, width, height, 0, 0, tau)
  pen.fill()
}

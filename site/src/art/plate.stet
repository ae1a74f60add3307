// Draws a finished crossing as one motion study, with every leap exposed on the same dark plate.
import browser
import ../rules/gibbon { Gibbon }
import ../rules/vector { Vector }
import ./brush { Pen, dot, look_through, stroke_line }
import ./camera { Camera }
import ./coat { Coat }
import ./color { Color, hex }
import ./figure { arms_of, draw_gibbon }
import ./study { Exposure, Study, Take }
import ./tree { fill_wood }

pub const plate_width = 1800.0
pub const plate_height = 1050.0
const caption_top = 900.0

const cream = hex(0xfbf3df)
const night = hex(0x111a2e)
const serif = "\"Iowan Old Style\", \"Palatino Linotype\", Palatino, Georgia, serif"

pub table light_of(gibbon: Gibbon) -> Color {
  :father      => hex(0x4f9dff)
  :mother      => hex(0xff6f7d)
  :grandmother => hex(0xb48cff)
  :brother     => hex(0x2fd3c0)
  :sister      => hex(0x9bdc5a)
  :little_one  => hex(0xffc84a)
}

pub data Caption { title: Text, detail: Text }

// `developed` runs from 0, for a bare plate, to 1, when every exposure shows.
pub fn draw_plate(pen: Pen, study: Study, caption: Caption, developed: F64) {
  pen.reset_transform()
  draw_ground(pen)
  draw_caption(pen, caption, study)

  // A miss's trail stops short of the caption.
  pen.save()
  pen.begin_path()
  pen.rect(0, 0, plate_width, caption_top)
  pen.clip()
  look_through(pen, framing(study))
  draw_exposures(pen, study, developed)
  pen.restore()
}

fn draw_exposures(pen: Pen, study: Study, developed: F64) {
  count = study.crossings.size
  for leap in study.crossings {
    draw_boughs(pen, shown_of(leap, developed), strength_of(count))
  }

  for order, leap in study.crossings {
    if leap.gibbon == :little_one { continue }
    draw_bodies(pen, shown_of(leap, developed), leap.gibbon, first: order * 9, gap: 9 * count)
  }

  pen.global_composite_operation = :lighter
  for spare in study.spares { draw_spare(pen, shown_of(spare, developed), spare.gibbon) }
  for leap in study.crossings {
    draw_arms(pen, shown_of(leap, developed), leap.gibbon, count)
  }

  pen.global_composite_operation = :source_over
  if study.crossings.first_where(leap => leap.gibbon == :little_one) is some(leap) {
    draw_bodies(pen, shown_of(leap, developed), :little_one, first: 8, gap: 16)
  }
}

// The more leaps share the plate, the less light each one gets.
fn strength_of(count: Int) -> F64 { 1.0 / F64(count).sqrt() }

fn shown_of(leap: Take, developed: F64) -> [Exposure] {
  leap.exposures[..(F64(leap.exposures.size) * developed).to_int_clamped(0, leap.exposures.size)]
}

// The closest view that has every successful leap in it, above the caption.
fn framing(study: Study) -> Camera {
  var low = Vector { x: -200.0, y: -60.0 }, high = Vector { x: 200.0, y: 100.0 }
  for leap in study.crossings {
    for exposure in leap.exposures {
      pose = exposure.pose
      for point in [pose.head, pose.lead_hand, pose.trail_hand, pose.lead_foot, pose.trail_foot] {
        low = Vector { x: min(low.x, point.x), y: min(low.y, point.y) }
        high = Vector { x: max(high.x, point.x), y: max(high.y, point.y) }
      }
    }
  }

  scale = min(1660.0 / (high.x - low.x), 780.0 / (high.y - low.y))
  center = (low + high) / 2.0 + Vector { y: 70.0 / scale }
  Camera { width: plate_width, height: plate_height, scale, center }
}

fn draw_ground(pen: Pen) {
  (x, y) = (plate_width / 2.0, plate_height * 0.42)
  glow = pen.create_radial_gradient(x, y, 100, x, y, 1100)
  glow.add_color_stop(0, "#141d33")
  glow.add_color_stop(1, "#070a14")
  pen.fill_style = glow
  pen.fill_rect(0, 0, plate_width, plate_height)

  // The first motion studies were taken against a measuring grid.
  pen.fill_style = cream.css(alpha: 0.045)
  for line in 1..24 { pen.fill_rect(F64(line) * 75.0, 0, 1, caption_top) }
  for line in 1..=12 { pen.fill_rect(0, F64(line) * 75.0, plate_width, 1) }
}

fn draw_caption(pen: Pen, caption: Caption, study: Study) {
  pen.text_align = :left
  pen.fill_style = cream.css()
  pen.font = "46px {serif}"
  pen.fill_text(caption.title, 75, 970)
  pen.fill_style = cream.css(alpha: 0.7)
  pen.font = "italic 28px {serif}"
  pen.fill_text(caption.detail, 75, 1013)

  // The key is set from the right, so that it ends at the margin.
  pen.text_align = :right
  var x = plate_width - 75.0
  for _, leap in reverse study.crossings {
    pen.fill_style = light_of(leap.gibbon).css()
    pen.fill_text(leap.gibbon.title, x, 1013)
    x -= pen.measure_text(leap.gibbon.title).width + 34.0
  }
}

fn draw_boughs(pen: Pen, exposures: [Exposure], strength: F64) {
  pen.fill_style = hex(0x7f9cc0).css(alpha: 0.05 * strength)
  for index in 0..exposures.size by 8 {
    fill_wood(pen, exposures[index].near, 1.0)
    fill_wood(pen, exposures[index].far, 1.0)
  }
}

fn draw_arms(pen: Pen, exposures: [Exposure], gibbon: Gibbon, count: Int) {
  strength = strength_of(count)
  light = light_of(gibbon)
  for index, exposure in exposures {
    // A crowded plate shows every other arm of the elders, so that each can still be made out.
    if count > 3 and gibbon != :little_one and index % 2 == 1 { continue }
    for arm in arms_of(exposure.pose, gibbon.size) {
      pen.stroke_style = light.css(alpha: 0.42 * strength)
      stroke_line(pen, arm, 2.6 * gibbon.size)
      pen.fill_style = light.toward(cream, 0.4).css(alpha: 0.7 * strength)
      dot(pen, arm[2], 1.9 * gibbon.size)
    }
  }
}

// A whole gibbon is shown now and then. All but Little One are dim, so that the arms stand out.
fn draw_bodies(pen: Pen, exposures: [Exposure], gibbon: Gibbon, first: Int, gap: Int) {
  dimness = if gibbon == :little_one { 0.0 } else { 0.6 }
  trim = cream.toward(night, dimness * 0.6)
  coat = Coat { fur: light_of(gibbon).toward(night, dimness), trim, hands: trim, marking: :ring }
  for index, exposure in exposures {
    if index >= first and (index - first) % gap == 0 {
      draw_gibbon(pen, exposure.pose, gibbon.size, coat)
    }
  }
}

// A miss leaves only a thin trail.
fn draw_spare(pen: Pen, exposures: [Exposure], gibbon: Gibbon) {
  pen.fill_style = light_of(gibbon).css(alpha: 0.35)
  for exposure in exposures { dot(pen, exposure.pose.chest, 1.0) }
}

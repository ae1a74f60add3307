// What's in the air: leaves that are shaken loose, and the drift or the rain that shows the wind.
import browser
import math { tau }
import ../rules/crossing { Crossing, Event }
import ../rules/time { seconds, tick_seconds }
import ../rules/vector { Vector, hanging_at }
import ./brush { Pen, scatter, trace_leaf }
import ./camera { Camera }
import ./cast { Cast }
import ./theme { Theme }
import ./thicket { thicket_top }

const flurry_seconds = 2.6

data Flurry { at: Vector, since: Int, leaves: Int }

// `drift` is how far the wind has carried things since the start.
pub type Air { flurries: List<Flurry> = [], drift: F64 = 0.0, now: Int = 0 }

pub fn Air.new() -> Air { Air {} }

// Call it after each tick, once the cast has followed that tick.
pub fn Air.follow(edit self, crossing: Crossing, cast: Cast, event: Event?) {
  clearing = crossing.clearing
  now = clearing.now
  @now = now
  @drift += (clearing.wind_on(clearing.near) * 12.0 + 10.0) * tick_seconds
  @flurries.retain(flurry => seconds(now - flurry.since) < flurry_seconds)
  match event {
    some(:took_off(gibbon)) => @shake(clearing.near.point(0.96), gibbon.weight)
    some(:caught(gibbon, along)) => @shake(clearing.far.point(along), gibbon.weight + 4)
    else => {}
  }

  for actor in cast.actors {
    depth = actor.pose.chest.y - thicket_top
    if actor.act == :falls and -40.0 < depth < 0.0 { @shake(actor.pose.chest, 2) }
  }
}

fn Air.shake(edit self, at: Vector, leaves: Int) {
  @flurries.push(Flurry { at, since: @now, leaves })
}

pub fn Air.draw(self, pen: Pen, camera: Camera, theme: Theme) {
  for flurry in @flurries {
    draw_flurry(pen, flurry, seconds(@now - flurry.since), theme)
  }

  if theme.has_rain { @draw_rain(pen, camera, theme) } else { @draw_drift(pen, camera, theme) }
}

// The leaves burst outward, and then flutter down.
fn draw_flurry(pen: Pen, flurry: Flurry, age: F64, theme: Theme) {
  pen.fill_style = theme.leaf.css(alpha: min((flurry_seconds - age) * 1.5, 1.0))
  pen.begin_path()
  for leaf in 0..flurry.leaves {
    heading = scatter(leaf, flurry.since) * tau
    spread = (30.0 + 70.0 * scatter(leaf, flurry.since + 1)) * (1.0 - (-4.0 * age).exp())
    flutter = (age * 4.0 + heading * 3.0).sin()
    at = flurry.at + hanging_at(heading) * spread + Vector { x: flutter * 9.0, y: age * age * 26.0 }
    trace_leaf(pen, at, heading + flutter, 14.0)
  }

  pen.fill()
}

fn Air.draw_drift(self, pen: Pen, camera: Camera, theme: Theme) {
  pen.fill_style = theme.leaf.toward(theme.sun, 0.35).css(alpha: 0.6)
  pen.begin_path()
  for leaf in 0..16 {
    nearness = 0.5 + scatter(leaf, 3)
    flutter = (seconds(@now) * 1.7 + F64(leaf)).sin()
    moved = Vector { x: @drift + flutter * 10.0, y: seconds(@now) * 17.0 } * nearness
    trace_leaf(pen, wrapped(camera, leaf, moved), flutter + F64(leaf), 8.0 * nearness)
  }

  pen.fill()
}

fn Air.draw_rain(self, pen: Pen, camera: Camera, theme: Theme) {
  pen.stroke_style = theme.sun.css(alpha: 0.4)
  pen.line_width = 1.1
  pen.begin_path()
  for drop in 0..110 {
    nearness = 0.6 + 0.6 * scatter(drop, 3)
    moved = Vector { x: @drift + seconds(@now) * 90.0, y: seconds(@now) * 640.0 } * nearness
    at = wrapped(camera, drop, moved)
    pen.move_to(at.x, at.y)
    pen.line_to(at.x + 3.0 * nearness, at.y + 20.0 * nearness)
  }

  pen.stroke()
}

// A speck's own starting place, after it has moved. What leaves the view comes in on the other
// side.
fn wrapped(camera: Camera, speck: Int, moved: Vector) -> Vector {
  (width, height) = (camera.right() - camera.left() + 40.0, camera.bottom() - camera.top() + 40.0)
  Vector {
    x: camera.left() - 20.0 + (scatter(speck, 1) * width + moved.x).floor_mod(width),
    y: camera.top() - 20.0 + (scatter(speck, 2) * height + moved.y).floor_mod(height),
  }
}

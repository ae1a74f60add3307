// Puts a whole frame together.
import browser
import ./art/backdrop { paint_backdrop }
import ./art/brush { Pen, look_through }
import ./art/camera { Camera }
import ./art/coat { coat_of }
import ./art/easing { ease }
import ./art/fan { draw_fan }
import ./art/figure { draw_gibbon }
import ./art/theme { theme_of }
import ./art/thicket { paint_thicket }
import ./art/tree { draw_tree }
import ./rules/species { Species }
import ./session { Session }

// The still layers, painted for one family's forest at one size.
pub type Scenery {
  pub readonly species: Species,
  pub readonly camera: Camera,
  pub readonly back: HTMLCanvasElement,
  pub readonly front: HTMLCanvasElement,
}

pub fn Scenery.new(species: Species, camera: Camera) -> Scenery {
  (back, front) = (document.create_element("canvas"), document.create_element("canvas"))
  var scenery = Scenery { species, camera, back, front }
  scenery.paint(species, camera)
  scenery
}

pub fn Scenery.paint(edit self, species: Species, camera: Camera) {
  @species = species
  @camera = camera
  theme = theme_of(species)
  wide = camera.panorama()
  paint_layer(@back, wide, pen => paint_backdrop(pen, wide, theme))
  paint_layer(@front, wide, pen => paint_thicket(pen, wide, theme))
}

// Setting a canvas's size also wipes it.
fn paint_layer(canvas: HTMLCanvasElement, camera: Camera, paint: fn(Pen)) {
  canvas.width = camera.width
  canvas.height = camera.height
  pen = canvas.get_context("2d") else return
  look_through(pen, camera)
  paint(pen)
}

pub fn Scenery.draw(self, pen: Pen, session: Session, shows_guide: Bool) {
  theme = theme_of(@species)
  clearing = session.crossing.clearing
  pan = (@camera.room_to_pan() * pan_after(session.ticks_since_finish)).round()
  @lay(pen, @back, pan)
  for bough in [clearing.near, clearing.far] {
    draw_tree(pen, bough, theme, clearing.wind_on(bough))
  }

  if shows_guide { draw_fan(pen, session.crossing, session.guide) }
  for _, actor in reverse session.cast.actors {
    draw_gibbon(pen, actor.pose, actor.gibbon.size, coat_of(@species, actor.gibbon))
  }

  session.air.draw(pen, @camera.panorama(), theme)
  @lay(pen, @front, pan)
}

// Once the family is over, the view drifts across to it.
fn pan_after(ticks: Int) -> F64 { ease(F64(ticks) / 200.0) }

fn Scenery.lay(self, pen: Pen, canvas: HTMLCanvasElement, pan: F64) {
  pen.reset_transform()
  pen.draw_image(canvas, -pan, 0)
  look_through(pen, @camera.panned(pan))
}

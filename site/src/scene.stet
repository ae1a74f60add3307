// Puts a whole frame together.
import browser
import ./art/backdrop { paint_backdrop }
import ./art/brush { Pen, look_through }
import ./art/camera { Camera }
import ./art/coat { coat_of }
import ./art/fan { draw_fan }
import ./art/figure { draw_gibbon }
import ./art/theme { theme_of }
import ./art/thicket { paint_thicket }
import ./art/tree { draw_tree }
import ./rules/families { Species }
import ./session { Session }

// The still layers, painted for one family's forest at one size.
pub type Scenery {
  pub readonly species: Species,
  pub readonly camera: Camera,
  back: HTMLCanvasElement,
  front: HTMLCanvasElement,
}

pub fn Scenery.new(species: Species, camera: Camera) -> Scenery {
  theme = theme_of(species)
  back = layer(camera, pen => paint_backdrop(pen, camera, theme))
  front = layer(camera, pen => paint_thicket(pen, camera, theme))
  Scenery { species, camera, back, front }
}

fn layer(camera: Camera, paint: fn(Pen)) -> HTMLCanvasElement {
  canvas = document.create_element("canvas")
  canvas.width = camera.width
  canvas.height = camera.height
  if canvas.get_context("2d") is some(pen) {
    look_through(pen, camera)
    paint(pen)
  }

  canvas
}

pub fn Scenery.draw(self, pen: Pen, session: Session, shows_guide: Bool) {
  theme = theme_of(@species)
  clearing = session.crossing.clearing
  @lay(pen, @back)
  for bough in [clearing.near, clearing.far] {
    draw_tree(pen, bough, theme, clearing.wind_on(bough))
  }

  if shows_guide { draw_fan(pen, session.crossing, session.guide) }
  for _, actor in reverse session.cast.actors {
    draw_gibbon(pen, actor.pose, actor.gibbon.size, coat_of(@species, actor.gibbon))
  }

  session.air.draw(pen, @camera, theme)
  @lay(pen, @front)
}

fn Scenery.lay(self, pen: Pen, canvas: HTMLCanvasElement) {
  pen.reset_transform()
  pen.draw_image(canvas, 0, 0)
  look_through(pen, @camera)
}

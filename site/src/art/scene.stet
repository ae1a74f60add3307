// Puts a whole frame together.
import browser
import ../rules/crossing { Crossing }
import ../rules/families { Species }
import ../rules/guide { Guide }
import ./backdrop { paint_backdrop }
import ./brush { Pen, look_through }
import ./camera { Camera }
import ./cast { Cast }
import ./coat { coat_of }
import ./fan { draw_fan }
import ./figure { draw_gibbon }
import ./theme { theme_of }
import ./thicket { paint_thicket }
import ./tree { draw_tree }

// The still layers, painted for one family's forest at one size.
pub type Scenery {
  pub readonly species: Species,
  pub readonly camera: Camera,
  back: HTMLCanvasElement,
  front: HTMLCanvasElement,
}

pub fn Scenery.new(species: Species, camera: Camera) -> Scenery {
  theme = theme_of(species)
  back = layer(camera, pen => paint_backdrop(pen, camera, theme))
  front = layer(camera, pen => paint_thicket(pen, camera, theme))
  Scenery { species, camera, back, front }
}

fn layer(camera: Camera, paint: fn(Pen)) -> HTMLCanvasElement {
  canvas = document.create_element("canvas")
  canvas.width = camera.width
  canvas.height = camera.height
  if canvas.get_context("2d") is some(pen) {
    look_through(pen, camera)
    paint(pen)
  }

  canvas
}

pub fn Scenery.draw(self, pen: Pen, crossing: Crossing, cast: Cast, guide: read Guide?) {
  theme = theme_of(@species)
  clearing = crossing.clearing
  @lay(pen, @back)
  for bough in [clearing.near, clearing.far] {
    draw_tree(pen, bough, theme, clearing.wind_on(bough))
  }

  if guide is some(shown) { draw_fan(pen, crossing, shown) }
  for _, actor in reverse cast.actors {
    draw_gibbon(pen, actor.pose, actor.gibbon.size, coat_of(@species, actor.gibbon))
  }

  @lay(pen, @front)
}

fn Scenery.lay(self, pen: Pen, canvas: HTMLCanvasElement) {
  pen.reset_transform()
  pen.draw_image(canvas, 0, 0)
  look_through(pen, @camera)
}

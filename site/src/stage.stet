// The canvas that the game is played on, and the loop that moves and draws it.
import browser
import ./art/camera { Camera }
import ./game
import ./input { Holdable, key_down_on_forest }
import ./saved
import ./scene { Scenery }

// More pixels than this cost frames, and add nothing that shows.
const most_pixels = 4_200_000.0

// When the browser's graphics restart, it gives each canvas back blank.
var is_scenery_blank = false

fn animate(canvas: HTMLCanvasElement) {
  pen = canvas.get_context("2d") else return
  var scenery = Scenery(game.session.id.species, fit(canvas))
  for layer in [scenery.back, scenery.front] {
    layer.on_contextrestored(_ => @is_scenery_blank = true)
  }

  var last_frame = await Window.next_frame()
  loop {
    camera = fit(canvas)
    species = game.session.id.species
    if @is_scenery_blank or camera != scenery.camera or species != scenery.species {
      scenery.paint(species, camera)
      @is_scenery_blank = false
    }

    scenery.draw(pen, game.session, saved.shows_guide)
    now = await Window.next_frame()
    game.advance((now - last_frame) / 1000.0)
    last_frame = now
  }
}

// Gives the canvas as many pixels as it covers on the screen.
fn fit(canvas: HTMLCanvasElement) -> Camera {
  (across, down) = (F64(max(canvas.client_width, 1)), F64(max(canvas.client_height, 1)))
  density = min(window.device_pixel_ratio, (most_pixels / (across * down)).sqrt())
  (width, height) = ((across * density).ceil(), (down * density).ceil())
  if F64(canvas.width) != width { canvas.width = width }
  if F64(canvas.height) != height { canvas.height = height }
  Camera(width, height)
}

pub view Stage() {
  <Holdable>
    <canvas
      id="stage"
      role="application"
      aria-label="Two trees lean over a gap. Hold Space to swing, and let go to leap."
      tabindex="0"
      autofocus
      on.mount={await animate(element)}
      on.keydown={key_down_on_forest(event)}
    ></canvas>
  </Holdable>
}

// The canvas that the game is played on, and the loop that moves and draws it.
import browser
import ./art/camera { Camera }
import ./game
import ./saved
import ./scene { Scenery }
import ./zoom

// More pixels than this cost frames, and add nothing that shows.
const most_pixels = 4_200_000.0

// When the browser's graphics restart, it gives each canvas back blank.
var is_scenery_blank = false

fn animate(canvas: HTMLCanvasElement) {
  pen = canvas.get_context("2d") else return
  var scenery = Scenery(game.session.id.species(), fit(canvas))
  for layer in [scenery.back, scenery.front] {
    layer.on_contextrestored(_ => @is_scenery_blank = true)
  }

  var last_frame = await Window.next_frame()
  loop {
    camera = fit(canvas)
    species = game.session.id.species()
    if @is_scenery_blank or camera != scenery.camera or species != scenery.species {
      scenery.paint(species, camera)
      @is_scenery_blank = false
    }

    scenery.draw(pen, game.session, saved.shows_guide)
    now = await Window.next_frame()
    game.advance((now - last_frame) / 1000.0)
    last_frame = now
  }
}

// Gives the canvas as many pixels as it covers on the screen.
fn fit(canvas: HTMLCanvasElement) -> Camera {
  (across, down) = (F64(max(canvas.client_width, 1)), F64(max(canvas.client_height, 1)))
  density = min(window.device_pixel_ratio, (most_pixels / (across * down)).sqrt())
  (width, height) = ((across * density).ceil(), (down * density).ceil())
  if F64(canvas.width) != width { canvas.width = width }
  if F64(canvas.height) != height { canvas.height = height }
  Camera(width, height)
}

pub fn hold_by_key(event: KeyEvent) {
  if event.key != " " { return }
  event.prevent_default()
  if not event.repeat { game.press(:space) }
}

pub view Stage() {
  <Holdable>
    <canvas
      id="stage"
      role="application"
      aria-label="Two trees lean over a gap. Hold Space to swing, and let go to leap."
      tabindex="0"
      autofocus
      on.mount={await animate(element)}
      on.keydown={hold_by_key(event)}
    ></canvas>
  </Holdable>
}

fn hold_by_pointer(event: PointerEvent) {
  if event.touch and zoom.takes_finger() { return }
  if event.button == 0 { game.press(:pointer(event.id)) }
}

// Holding a finger or the mouse on what's in it swings the gibbon.
pub view Holdable(children: view()) {
  <div
    class="holdable"
    class.zoomed={zoom.is_zoomed_in}
    on.pointerdown={hold_by_pointer(event)}
    // With this handler, it hears a release that happens outside it.
    on.pointermove={}
    on.pointerup={game.release(:pointer(event.id))}
    on.pointercancel={game.interrupt()}
    // The browser would take the lift for a tap on a dialog that has opened under the finger.
    on.touchend={if game.panel is not none { event.prevent_default() }}
    on.contextmenu.prevent={}
  >
    children()
  </div>
}

import browser
import ./art/camera { Camera }
import ./art/cast { Cast }
import ./art/scene { Scenery }
import ./rules/crossing { Crossing }
import ./rules/families { Species }

fn paint(canvas: HTMLCanvasElement) {
  pen = canvas.get_context("2d") else return
  canvas.width = canvas.client_width
  canvas.height = canvas.client_height
  scenery = Scenery(:lar, Camera(F64(canvas.width), F64(canvas.height)))
  crossing = Crossing(Species.lar.family())
  scenery.draw(pen, crossing, Cast(crossing))
}

view Page() {
  <main>
    <canvas
      id="stage"
      role="img"
      aria-label="Two trees lean over a gap"
      on.mount={paint(element)}
    ></canvas>
  </main>
}

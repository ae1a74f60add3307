// The dialog that shows a finished crossing's motion study.
import browser
import icons { Icon }
import ./art/plate { Caption, draw_plate, plate_height, plate_width }
import ./dialogs { GameDialog }
import ./game
import ./titles { picture_name, title }
import ./words { summary }

const developing_ms = 2600.0

live id = game.session.id

live caption = Caption { title: title(@id), detail: summary(game.session.crossing) }

fn develop(canvas: HTMLCanvasElement) {
  pen = canvas.get_context("2d") else return
  start = await Window.next_frame()
  var developed = if Window.matches_media("(prefers-reduced-motion: reduce)") { 1.0 } else { 0.0 }
  while developed < 1.0 {
    draw_plate(pen, game.session.study, @caption, developed)
    developed = (await Window.next_frame() - start) / developing_ms
  }

  // When the browser's graphics restart, it gives the canvas back blank.
  loop {
    draw_plate(pen, game.session.study, @caption, 1.0)
    _ = await canvas.next_contextrestored()
  }
}

// The picture is drawn afresh, so it's whole even if the one on the screen is still developing.
action save_picture() {
  skip if running

  name = picture_name(@id)
  canvas = document.create_element("canvas")
  canvas.width = plate_width
  canvas.height = plate_height
  pen = canvas.get_context("2d") else return
  draw_plate(pen, game.session.study, @caption, 1.0)
  if await canvas.blob("image/png") is some(picture) { Files.download(File([picture], name)) }
}

pub view Finale() {
  <GameDialog class="finale" aria-label="Motion study">
    // The picture takes the focus, so that a Space that's still down can't press a button.
    <canvas
      id="plate"
      width={plate_width}
      height={plate_height}
      role="img"
      aria-label="{@caption.title}. {@caption.detail}"
      tabindex="-1"
      autofocus
      on.mount={await develop(element)}
    ></canvas>
    // On a phone, the picture's own caption is too small to read.
    <p class="narrow-only" aria-hidden="true">{@caption.detail}</p>
    <footer>
      <button on.click={save_picture()}><Icon name={icons.download}/>"Save the picture"</button>
      <Onward/>
    </footer>
  </GameDialog>
}

view Onward() {
  if game.session.is_demo {
    <button class="primary" on.click={game.start(@id)}>"Your turn"</button>
    return
  }

  <button on.click={game.start(@id)}><Icon name={icons.rotate_ccw}/>"Cross again"</button>
  if @id.next() is some(next) {
    <button class="primary" on.click={game.start(next)}>
      "Next family"
      <Icon name={icons.arrow_right}/>
    </button>
  } else {
    <button class="primary" on.click={game.open_panel(:families)}>"All the families"</button>
  }
}

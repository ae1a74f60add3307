// How keys, fingers and the mouse reach the game. A hold goes from here to `game.press` and
// `game.release`, and a tool's key to `use_tool`. A click on a button is that button's own affair.
import widgets/shortcuts { Command }
import ./game
import ./tools { Tool, commands, use_tool }
import ./zoom

var listener = shortcuts.Listener()

// A key never leaves a dialog, but the song goes on behind one. So the sound's key works there too.
const dialog_commands: List<Command<Tool>> = commands.filter(command => command.id == :sound)

// The forest has the focus. The key then goes on to `key_down_on_page`.
pub fn key_down_on_forest(event: KeyEvent) { hold_by_space(event) }

pub fn key_down_on_page(event: KeyEvent) {
  // Space still swings when nothing has the focus, but a button that has it keeps its Space.
  if event.target_is_self { hold_by_space(event) }
  press_key(event, commands)
}

pub fn key_down_in_dialog(event: KeyEvent) { press_key(event, dialog_commands) }

// Space lets go wherever the focus has gone since it was pressed.
pub fn key_up_on_page(event: KeyEvent) {
  if event.key == " " { game.release(:space) }
}

fn hold_by_space(event: KeyEvent) {
  if event.key != " " { return }
  event.prevent_default()
  if not event.repeat { game.press(:space) }
}

// Only a fresh press does anything. A held key repeats wherever the focus has gone since, and the
// browser would have it press a button there that nobody chose.
fn press_key(event: KeyEvent, usable: [Command<Tool>]) {
  if event.repeat {
    if event.key is (" " | "Enter") { event.prevent_default() }
  } else if @listener.press(event, usable) is some(tool) {
    use_tool(tool)
  }
}

// Holding a finger or the mouse on what's in it swings the gibbon.
pub view Holdable(children: view()) {
  <div
    class="holdable"
    class.zoomed={zoom.is_zoomed_in}
    on.pointerdown={hold_by_pointer(event)}
    // With this handler, it hears a release that happens outside it.
    on.pointermove={}
    on.pointerup={game.release(:pointer(event.id))}
    on.pointercancel={game.interrupt()}
    // The browser would take the lift for a tap on a dialog that has opened under the finger.
    on.touchend={if game.panel is not none { event.prevent_default() }}
    on.contextmenu.prevent={}
  >
    children()
  </div>
}

// While the page is zoomed in, a finger is left to the browser, so that it can drag and pinch.
fn hold_by_pointer(event: PointerEvent) {
  if event.touch and zoom.is_zoomed_in {
    zoom.ask_for_pinch()
  } else if event.button == 0 {
    game.press(:pointer(event.id))
  }
}

// A release in another window is never heard.
task pause_when_away {
  loop {
    await Window.wait_for(["blur"])
    game.interrupt()
  }
}

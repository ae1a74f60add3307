import widgets/shortcuts
import widgets/tooltips
import ./album { Album }
import ./finale { Finale }
import ./game
import ./help { Help }
import ./hud { Advice, Gauge, Roster, Title }
import ./speaker { BrowserSpeaker, Speaker }
import ./stage { Stage, hold_by_key }
import ./tools { Tools, commands, ignore_held_key, use_tool }
import ./zoom { Viewport }

with Speaker = BrowserSpeaker {}

var listener = shortcuts.Listener()

fn press_key(event: KeyEvent) {
  ignore_held_key(event)

  // Space still swings when nothing has the focus, but a button that has it keeps its Space.
  if event.target_is_self { hold_by_key(event) }
  if not event.repeat and @listener.press(event, commands) is some(tool) { use_tool(tool) }
}

view Page() {
  <main
    class="dark"
    on.keydown={press_key(event)}
    on.keyup={if event.key == " " { game.release(:space) }}
  >
    <Viewport has_dialog={game.panel is not none}/>
    <Stage/>
    <Title/>
    <footer class="hud">
      <Roster/>
      <div class="coach">
        <Advice/>
        if game.session.crossing.is_finished() {
          <button class="reopen" on.click={game.open_panel(:study)}>"See the motion study"</button>
        } else {
          <Gauge/>
        }
      </div>
      <Tools/>
    </footer>
    match game.panel {
      some(:study) => <Finale/>
      some(:families) => <Album/>
      some(:help) => <Help/>
      none => {}
    }
    <tooltips.Tooltips/>
  </main>
}

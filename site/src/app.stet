import widgets/tooltips
import ./album { Album }
import ./finale { Finale }
import ./game
import ./help { Help }
import ./hud { Advice, Gauge, Roster, Title }
import ./input { key_down_on_page, key_up_on_page }
import ./speaker { BrowserSpeaker, Speaker }
import ./stage { Stage }
import ./tools { Tools }
import ./zoom { Viewport }

with Speaker = BrowserSpeaker {}

view Page() {
  <main class="dark" on.keydown={key_down_on_page(event)} on.keyup={key_up_on_page(event)}>
    <Viewport has_dialog={game.panel is not none}/>
    <Stage/>
    <Title/>
    <footer class="hud">
      <Roster/>
      <div class="coach">
        <Advice/>
        if game.session.crossing.is_finished() {
          <button class="reopen" on.click={game.open_panel(:study)}>"See the motion study"</button>
        } else {
          <Gauge/>
        }
      </div>
      <Tools/>
    </footer>
    match game.panel {
      some(:study) => <Finale/>
      some(:families) => <Album/>
      some(:help) => <Help/>
      none => {}
    }
    <tooltips.Tooltips/>
  </main>
}

import icons { Icon }
import ./album { Album }
import ./finale { Finale }
import ./game
import ./hud { Advice, Gauge, Roster, Title }
import ./saved
import ./stage { Stage }

view Page() {
  <main
    class="dark"
    on.keydown={
      if event.key != " " { return }
      event.prevent_default()
      if not event.repeat { game.press(:space) }
    }
    on.keyup={if event.key == " " { game.release(:space) }}
  >
    <Stage/>
    <Title/>
    <footer class="hud">
      <Roster/>
      <div class="coach">
        <Advice/>
        if game.session.crossing.is_finished() {
          <button class="reopen" on.click={game.open_panel(:study)}>"See the motion study"</button>
        } else {
          <Gauge/>
        }
      </div>
      <Tools/>
    </footer>
    match game.panel {
      some(:study) => <Finale/>
      some(:families) => <Album/>
      none => {}
    }
  </main>
}

// Space presses a button that has the focus, so each one hands the focus back to the forest.
view Tools() {
  <nav aria-label="Tools" on.keydown={event.stop_propagation()} on.click={Window.focus("stage")}>
    <button class="icon" aria-label="Families" on.click={game.open_panel(:families)}>
      <Icon name={icons.layout_grid}/>
    </button>
    <button
      class="icon"
      aria-label="Guide"
      aria-pressed={saved.shows_guide}
      on.click={saved.toggle_guide()}
    >
      <Icon name={if saved.shows_guide { icons.eye } else { icons.eye_off }}/>
    </button>
    <button class="icon" aria-label="Start over" on.click={game.start(game.session.species)}>
      <Icon name={icons.rotate_ccw}/>
    </button>
  </nav>
}

import icons { Icon }
import widgets/shortcuts
import ./dialogs { DialogHeader, GameDialog }
import ./game
import ./tools { commands }

pub view Help() {
  <GameDialog class="help" aria-label="How to play">
    <DialogHeader title="How to play"/>
    <ol>
      <li>
        <strong>"Hold to swing, and let go to leap. "</strong>
        "Use a finger, the mouse or Space. Letting go inside the fan always catches the far bough."
      </li>
      <li>
        <strong>"Every leap rocks the boughs. "</strong>
        "The gold part of the fan leaves them swinging well. "
        "The white part gets over, but lends less, or leaves them out of step."
      </li>
      <li>
        <strong>"Little One needs that swing, "</strong>
        "and it doesn't last. As soon as it has no good chance left to give, or falls under the "
        "gauge's mark, someone bigger comes to lend another."
      </li>
      <li>
        <strong>"Nobody is ever lost. "</strong>
        "One who misses climbs back to the end of the line. Hurry, the double arrow, speeds up the "
        "forest until it's back. A perfect crossing takes one leap each."
      </li>
      <li>
        <strong>"Sixty wild families follow the seven, "</strong>
        "and you can choose any in Families. From 41 on, the first chance isn't always the best, so "
        "keep holding for a better one. To send one to a friend, copy the page's address."
      </li>
    </ol>
    <shortcuts.Sheet commands={commands}/>
    <footer>
      <button on.click={game.start(game.session.id, is_demo: true)}>
        <Icon name={icons.play}/>
        "Watch this family cross"
      </button>
    </footer>
  </GameDialog>
}

// What all of the game's dialogs share. Build a new one from these, and it closes like the others
// and is safe from a key that's still held.
import icons { Icon }
import widgets/dialog
import ./game
import ./input { key_down_in_dialog }

pub view GameDialog(children: view(), ...dialog) {
  <dialog.Dialog on.close={game.close_panel()} on.keydown={key_down_in_dialog(event)} ...>
    children()
  </dialog.Dialog>
}

pub view DialogHeader(title: Str) {
  <header>
    <h2>{title}</h2>
    <button class="icon ghost" aria-label="Close" on.click={game.close_panel()}>
      <Icon name={icons.x}/>
    </button>
  </header>
}

// The dialog in which a family is chosen.
import icons { Icon }
import widgets/dialog
import ./art/coat { coat_of }
import ./art/theme { theme_of }
import ./game
import ./hud { Face }
import ./rules/catalog { FamilyId }
import ./rules/families { Species }
import ./saved
import ./tools { press_key_in_dialog }

pub view Album() {
  <dialog.Dialog
    class="album"
    aria-label="Families"
    on.close={game.close_panel()}
    on.keydown={press_key_in_dialog(event)}
  >
    <header>
      <h2>"Families"</h2>
      <button class="icon ghost" aria-label="Close" on.click={game.close_panel()}>
        <Icon name={icons.x}/>
      </button>
    </header>
    <ul>
      for species in Species.all { <li><Card species={species}/></li> }
    </ul>
  </dialog.Dialog>
}

view Card(species: Species) {
  id = FamilyId.named(species)
  members = species.family().members
  (sky, mist) = (theme_of(species).sky, theme_of(species).mist)
  is_current = id == game.session.id
  best = saved.scores.best(id)

  <button class="plain" aria-current={is_current} autofocus={is_current} on.click={game.start(id)}>
    <span
      class="portrait"
      style.--sky="rgb({sky.red} {sky.green} {sky.blue})"
      style.--mist="rgb({mist.red} {mist.green} {mist.blue})"
    >
      for gibbon in members {
        <span style.--size={gibbon.size}><Face coat={coat_of(species, gibbon)}/></span>
      }
    </span>
    <strong>{species.title}</strong>
    <small class.perfect={best == members.size}>
      match best {
        none => "{members.size} to cross"
        some(leaps) if leaps == members.size => "Perfect: {leaps} leaps"
        some(leaps) => "Best: {leaps} leaps for {members.size}"
      }
    </small>
  </button>
}

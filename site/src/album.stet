// The dialog in which a family is chosen.
import icons { Icon }
import widgets/list_keys
import ./art/coat { coat_of }
import ./art/theme { theme_of }
import ./dialogs { DialogHeader, GameDialog }
import ./game
import ./hud { Face }
import ./rules/families { FamilyId, named_families, wild_families }
import ./saved
import ./titles { title }

pub view Album() {
  <GameDialog class="album" aria-label="Families">
    <DialogHeader title="Families"/>
    <ul>
      for id in named_families { <li><Card id={id}/></li> }
    </ul>
    <WildFamilies/>
  </GameDialog>
}

// Tab reaches every family, but there are many. So the arrows, Home and End move among them too.
fn move_focus(event: KeyEvent, from: Size) {
  move = list_keys.move_for(event.key, :row) else return
  to = list_keys.item_after(move, from, FamilyId.all.size, :wrap, _ => true) else return
  event.prevent_default()
  Window.focus("family-{to}")
}

view Choice(id: FamilyId, children: view(), ...button) {
  index = Int(id)
  is_current = id == game.session.id

  <button
    id="family-{index}"
    class="plain"
    aria-current={is_current}
    autofocus={is_current}
    on.click={game.start(id)}
    on.keydown={move_focus(event, index)}
    ...
  >
    children()
  </button>
}

view Card(id: FamilyId) {
  (species, members) = (id.species, id.family().members)
  (sky, mist) = (theme_of(species).sky, theme_of(species).mist)

  <Choice id={id}>
    <span
      class="portrait"
      style.--sky="rgb({sky.red} {sky.green} {sky.blue})"
      style.--mist="rgb({mist.red} {mist.green} {mist.blue})"
    >
      for gibbon in members {
        <span style.--size={gibbon.size}><Face coat={coat_of(species, gibbon)}/></span>
      }
    </span>
    <strong>{species.title}</strong>
    <small class.perfect={saved.scores.is_perfect(id)}>{standing(id)}</small>
  </Choice>
}

fn standing(id: FamilyId) -> Text {
  size = id.family().members.size
  match saved.scores.best(id) {
    none => "{size} to cross"
    some(leaps) if leaps == size => "Perfect: {leaps} leaps"
    some(leaps) => "Best: {leaps} leaps for {size}"
  }
}

view WildFamilies() {
  crossed = wild_families.count(id => saved.scores.best(id) is not none)
  perfect = wild_families.count(id => saved.scores.is_perfect(id))

  <section class="wild" aria-label="Wild families">
    <header>
      <h3>"Wild families"</h3>
      <p>"{crossed} of {wild_families.size} crossed, {perfect} perfect"</p>
    </header>
    <ul>
      for id in wild_families { <li><Tile id={id}/></li> }
    </ul>
  </section>
}

view Tile(id: FamilyId) {
  sky = theme_of(id.species).sky
  (best, is_perfect) = (saved.scores.best(id), saved.scores.is_perfect(id))

  <Choice id={id} aria-label="{title(id)}. {standing(id)}">
    <span
      class="tile"
      class.crossed={best is not none}
      class.perfect={is_perfect}
      style.--sky="rgb({sky.red} {sky.green} {sky.blue})"
    >
      <b>
        "{id.number()}"
        if is_perfect {
          <Icon name={icons.star}/>
        } else if best is not none {
          <Icon name={icons.check}/>
        }
      </b>
      match best {
        none => "{id.members.size} to cross"
        some(_) if is_perfect => "Perfect"
        some(leaps) => "{leaps} leaps"
      }
    </span>
  </Choice>
}

// The words and gauges that lie over the forest.
import ./art/coat { Coat, coat_of }
import ./game
import ./input { Holdable }
import ./saved
import ./titles { hint, ordinal, title }
import ./words { advice, gauge_label, whereabouts }
import ./zoom

// The gauge is full at this much swing.
const gauge_top = 220.0

live id = game.session.id
live members = @id.family().members

pub view Title() {
  <header class="title">
    <h1>"The Last Gibbon Over"</h1>
    <h2>"{title(@id)} " <small>{ordinal(@id)}</small></h2>
    <p>{hint(@id)}</p>
  </header>
}

pub view Roster() {
  live across = game.session.crossing.troop.across.size
  live leaps = game.session.crossing.leaps

  <section class="roster" aria-label="The family">
    <Holdable>
      <ul>
        for gibbon in @members {
          place = whereabouts(gibbon, game.session.crossing)
          label = "{gibbon.title}: {place.name}"
          <li class="is-{place.name}" style.--size={gibbon.size}>
            // A tooltip that's showing doesn't follow its text, so each place has its own element.
            <div key={place} data-tip={label}>
              <Face coat={coat_of(@id.species, gibbon)}/>
            </div>
            <span class="sr-only">{label}</span>
          </li>
        }
      </ul>
    </Holdable>
    <p>"{@across} of {@members.size} over · {@leaps.with_noun("leap", "leaps")}"</p>
  </section>
}

pub view Face(coat: Coat) {
  <svg class="face" viewBox="-10 -10 20 20" aria-hidden="true">
    <circle r="10" fill="rgb({coat.fur.red} {coat.fur.green} {coat.fur.blue})"/>
    <ellipse
      cy="0.8"
      rx="6.6"
      ry="7"
      fill="rgb({coat.trim.red} {coat.trim.green} {coat.trim.blue})"
    />
    <path d="M-2.2 -0.5h4.4M0 1v2" stroke="#241b1a" stroke-width="6" stroke-linecap="round"/>
    <path d="M-2.2 -0.5h0M2.2 -0.5h0" stroke="#fff8ec" stroke-width="1.7" stroke-linecap="round"/>
  </svg>
}

pub view Advice() {
  live words = if zoom.needs_pinch {
    "Pinch to zoom out, and then hold."
  } else if game.session.is_paused {
    "Paused. Hold to carry on."
  } else if game.session.is_demo and not game.session.crossing.is_finished() {
    "This is one way across. Hold to try it yourself."
  } else {
    advice(game.session.crossing, game.session.outlook, is_guided: saved.shows_guide)
  }

  <p class="advice" role="status">{@words}</p>
}

pub view Gauge() {
  live percent = percent_of(game.session.crossing.swing())
  live mark = percent_of(game.session.crossing.mark)

  <div class="gauge" class.enough={game.session.outlook.is_swing_enough(game.session.crossing)}>
    <div
      class="track"
      role="meter"
      aria-label="Swing in the boughs"
      aria-valuenow={@percent.round()}
    >
      <div class="level" style.width="{@percent}%"></div>
      <div class="mark" style.left="{@mark}%"></div>
    </div>
    <p><span style.margin-left="{@mark}%">{gauge_label(game.session.crossing)}</span></p>
  </div>
}

fn percent_of(swing: F64) -> F64 { min(swing / gauge_top * 100.0, 100.0).round_to(1) }

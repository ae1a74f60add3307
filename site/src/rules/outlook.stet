// Whether Little One has a chance coming. The swing's size can't tell that, since the boughs also
// have to be in step, so it's found by playing the crossing on.
import ./crossing { Crossing }
import ./forecast { Chance, chance_on_this_swing, next_chance, slim_chance }
import ./time { ticks_per_second }

// A spent swing can still give a chance, as a climber's weight rocks the bough, but not this late.
// Between trees that keep different time, a large swing can take 19 seconds to give one.
const longest_afterswing = 24 * ticks_per_second

// It's `not_asked` unless Little One is next, and isn't in the air. Otherwise it says what would
// come of holding: a chance, or `no_chance`, or with the swing under the mark, `too_little` for
// any.
pub type Outlook = not_asked | chance(Chance) | no_chance | too_little

// Call it after each tick. A look is slow, so it's taken only as Little One's turn comes, as the
// player takes hold, and once a chance has gone by.
pub fn Outlook.follow(edit self, crossing: Crossing) {
  if not crossing.is_little_one_next() or crossing.turn is :flying(_, _) {
    self = :not_asked
  } else if @is_stale(crossing) {
    self = if look_ahead(crossing) is some(chance) { :chance(chance) } else { :too_little }
  }

  // A fading swing crosses the mark many times. This never changes back, so the advice is steady.
  if self == :too_little and crossing.swing() >= crossing.mark { self = :no_chance }
}

fn look_ahead(crossing: Crossing) -> Chance? {
  if is_given_up(crossing) { return none }
  if crossing.is_swing_spent {
    return next_chance(copy crossing, slim_chance, longest_afterswing, even_if_spent: true)
  }

  // Nothing is awaited yet if Little One is still climbing back.
  crossing.awaited else chance_on_this_swing(crossing)
}

// A spent swing is still worth a look for as long as Little One is held.
fn is_given_up(crossing: Crossing) -> Bool {
  crossing.is_swing_spent and crossing.turn is not :swinging(_, _)
}

fn Outlook.is_stale(self, crossing: Crossing) -> Bool {
  if crossing.turn is :swinging(since, _) and since == crossing.now() { return true }
  match self {
    :not_asked => true
    :chance(chance) => chance.last <= crossing.now() or is_given_up(crossing)
    :no_chance | :too_little => false
  }
}

// Whether the gauge is lit.
pub fn Outlook.is_swing_enough(self, crossing: Crossing) -> Bool {
  crossing.swing() >= crossing.mark and not crossing.is_swing_spent and self != :no_chance
}

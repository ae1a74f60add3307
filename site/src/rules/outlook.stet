// Whether Little One has a chance coming. The swing's size can't tell that, since the boughs also
// have to be in step, so it's found by playing the crossing on.
import ./crossing { Crossing }
import ./forecast { Chance, next_chance }
import ./time { ticks_per_second }

// A chance of fewer ticks than this isn't worth holding on for.
const slim_chance = 4

// Any swing is spent by then.
const longest_swing = 60 * ticks_per_second

// A spent swing can still give a chance, as a climber's weight rocks the bough, but not this late.
const longest_afterswing = 15 * ticks_per_second

// It's `not_asked` unless Little One is next, and either has swing left or is being held. Otherwise
// it says what would come of holding: a chance, `no_chance` before the swing is spent, or
// `too_little` swing for any, once it is.
pub type Outlook = not_asked | chance(Chance) | no_chance | too_little

// Call it after each tick. A look is slow, so it's taken only as Little One's turn comes, as the
// player takes hold, once a chance has gone by, and as the swing is spent.
pub fn Outlook.follow(edit self, crossing: Crossing) {
  if not is_asked(crossing) {
    self = :not_asked
  } else if @is_stale(crossing) {
    self = look_ahead(crossing)
  }
}

fn is_asked(crossing: Crossing) -> Bool {
  crossing.is_little_one_next() and match crossing.turn {
    :swinging(_, _) => true
    :flying(_, _) => false
    :stepping_up(_) | :hanging => not crossing.is_swing_spent
  }
}

fn look_ahead(crossing: Crossing) -> Outlook {
  is_spent = crossing.is_swing_spent
  patience = if is_spent { longest_afterswing } else { longest_swing }
  match next_chance(copy crossing, slim_chance, patience, even_if_spent: is_spent) {
    some(chance) => :chance(chance)
    none => if is_spent { :too_little } else { :no_chance }
  }
}

fn Outlook.is_stale(self, crossing: Crossing) -> Bool {
  if crossing.turn is :swinging(since, _) and since == crossing.now() { return true }
  match self {
    :not_asked => true
    :chance(chance) => chance.last <= crossing.now()
    :no_chance => crossing.is_swing_spent
    :too_little => false
  }
}

// Whether the gauge is lit.
pub fn Outlook.is_swing_enough(self, crossing: Crossing) -> Bool {
  crossing.swing() >= crossing.least_swing and not crossing.is_swing_spent and self != :no_chance
}

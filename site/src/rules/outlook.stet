// Whether Little One has a chance coming. The swing's size can't tell that, since the boughs also
// have to be in step, so it's found by playing the crossing on.
import ./crossing { Crossing }
import ./forecast { Chance, next_chance }
import ./time { ticks_per_second }

// A chance of fewer ticks than this isn't worth holding on for.
const slim_chance = 4

// Any swing is spent by then.
const longest_swing = 60 * ticks_per_second

// It's `not_asked` unless Little One is next, with swing left. Otherwise it says what would come of
// holding until that's spent.
pub type Outlook = not_asked | chance(Chance) | no_chance

// Call it after each tick. A look is slow, so it's taken only as Little One's turn comes, as the
// player takes hold, and once a chance has gone by.
pub fn Outlook.follow(edit self, crossing: Crossing) {
  is_asked = crossing.is_little_one_next()
    and not crossing.is_swing_spent
    and crossing.turn is not :flying(_, _)

  if not is_asked {
    self = :not_asked
  } else if @is_stale(crossing) {
    self = match next_chance(copy crossing, slim_chance, longest_swing) {
      some(chance) => :chance(chance)
      none => :no_chance
    }
  }
}

fn Outlook.is_stale(self, crossing: Crossing) -> Bool {
  if crossing.turn is :swinging(since, _) and since == crossing.now() { return true }
  match self {
    :not_asked => true
    :chance(chance) => chance.last <= crossing.now()
    :no_chance => false
  }
}

// Whether the gauge is lit.
pub fn Outlook.is_swing_enough(self, crossing: Crossing) -> Bool {
  crossing.swing() >= crossing.least_swing and not crossing.is_swing_spent and self != :no_chance
}

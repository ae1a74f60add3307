// The look ahead: what would happen if the player held on, and then let go. It's found by playing
// copies of the crossing, so it can't disagree with the rules. chances.tests has the slow search
// that this one is tested against.
import ./crossing { Crossing }
import ./outcome { patient_outcome }
import ./time { ticks_per_second }

// A person can hit a chance that lasts this many ticks.
pub const fair_chance = 10

// A chance of fewer ticks than this isn't worth holding on for.
pub const slim_chance = 4

// Any swing has fallen under the mark by then.
const longest_swing = 60 * ticks_per_second

// A run of ticks at which a release would catch the far bough. It includes `first` and `last`.
pub data Chance { first: Int, last: Int }

pub fn Chance.size(self) -> Int { @last - @first + 1 }
pub fn Chance.middle(self) -> Int { (@first + @last) / 2 }

// The crossing as the gibbon catches the far bough, if it lets go at the next tick and does.
pub fn after_catch(take crossing: Crossing) -> Crossing? {
  if crossing.tick_patiently(false) is not some(:took_off(_)) { return none }
  loop {
    match crossing.tick_patiently(false) {
      some(:caught(_, _)) => return crossing
      some(:missed(_)) => return none
      else => {}
    }
  }
}

// The first chance that's worth holding on for, before the swing falls under the mark.
pub fn chance_on_this_swing(crossing: Crossing) -> Chance? {
  // No chance of a thirtieth of a second is overlooked, if it comes within a minute.
  claim if result is none { is_spent_before_any_run(crossing, 4, 7200) }

  next_chance(copy crossing, slim_chance, longest_swing)
}

// The first chance of at least `size` ticks that holding on would bring if no help came early,
// within `horizon` ticks and, unless `even_if_spent`, before the swing is spent. It's quick enough
// for play, since it tries few of the releases.
pub fn next_chance(
  take crossing: Crossing,
  size: Int,
  horizon: Int,
  even_if_spent: Bool = false,
) -> Chance? {
  require size >= 1

  claim if result is some(chance) { chance.last - chance.first + 1 >= size }
  claim if result is none { is_spent_before_any_run(old crossing, size, horizon) }

  spec start = crossing
  deadline = crossing.now() + horizon
  while crossing.now() < deadline and (even_if_spent or not crossing.is_swing_spent) {
    invariant identical(crossing, held(start, crossing.now() - start.now()))
    invariant every wait in 0..crossing.now() - start.now() { not has_run(start, wait, size) }

    spec waited = crossing.now() - start.now()
    proof holds_add_up(start, waited, size - 1)

    // If a long enough chance starts in the next `size` ticks, it includes the last of them.
    probe = held_for(copy crossing, size - 1)
    if not would_catch(probe) {
      crossing = held_for(probe, 1)
      continue
    }

    first = crossing.now() + 1
    while would_catch(crossing) {
      invariant first - 1 <= crossing.now()
      invariant identical(crossing, held(start, crossing.now() - start.now()))

      _ = crossing.tick_patiently(true)
    }

    if crossing.now() - first + 1 >= size { return Chance { first, last: crossing.now() } }
    _ = crossing.tick_patiently(true)
  }

  none
}

fn would_catch(crossing: Crossing) -> Bool { after_catch(copy crossing) is not none }

fn held_for(take crossing: Crossing, ticks: Int) -> Crossing {
  require ticks >= 0

  claim identical(result, held(old crossing, ticks)) and result.now() == old crossing.now() + ticks

  spec start = crossing
  for done in 0..ticks {
    invariant identical(crossing, held(start, done)) and crossing.now() == start.now() + done

    _ = crossing.tick_patiently(true)
  }

  crossing
}

// The rest of this file says what the claims above mean, and helps to prove them. It never runs.

// The crossing after `ticks` of holding, with no early help.
spec fn held(crossing: Crossing, ticks: Int) -> Crossing {
  if ticks <= 0 { crossing } else { patient_outcome(held(crossing, ticks - 1), true).after }
}

// Whether each of `size` releases in a row would catch, starting after `wait` ticks of holding.
spec fn has_run(crossing: Crossing, wait: Int, size: Int) -> Bool {
  every ticks in wait..wait + size { would_catch(held(crossing, ticks)) }
}

spec fn is_spent_before_any_run(crossing: Crossing, size: Int, horizon: Int) -> Bool {
  every wait in 0..horizon {
    if has_run(crossing, wait, size) {
      any ticks in 0..=wait { held(crossing, ticks).is_swing_spent }
    }
  }
}

proof fn holds_add_up(crossing: Crossing, first: Int, second: Int) {
  require first >= 0 and second >= 0

  claim identical(held(held(crossing, first), second), held(crossing, first + second))

  if second > 0 { holds_add_up(crossing, first, second - 1) }
}

// Searches for a sequence of releases that takes a family across. It found the ones in
// families.stet, and the tests use it to look for dead ends.
import ./chances { chances_within }
import ./crossing { Crossing }
import ./forecast { after_catch, fair_chance }
import ./plays { after_catch_at, run_until }
import ./time { ticks_per_second }

// It looks this far ahead for each leap.
const horizon = 7 * ticks_per_second

pub data Leap { release: Int, landed: Crossing }

// The ticks to let go at, for a player who holds at every other tick and never misses.
pub fn solve(crossing: Crossing) -> List<Int>? {
  if crossing.is_finished() { return some([]) }
  for leap in fair_leaps(crossing) {
    if solve(leap.landed) is some(rest) { return [leap.release] + rest }
  }

  none
}

// The leaps that the next gibbon could make soon, from the middles of fair chances, with the best
// first. A leap is better for the swing that it leaves, and worse for the wait.
pub fn fair_leaps(take crossing: Crossing) -> List<Leap> {
  var leaps = List<Leap>()
  for chance in chances_within(crossing, horizon) {
    if chance.size() < fair_chance { continue }
    release = chance.middle()
    _ = run_until(edit crossing, release - 1, is_held: true)
    leaps.push(Leap { release, landed: after_catch_at(copy crossing, release) })
  }

  leaps.sorted_by(leap => F64(leap.release) * 0.04 - leap.landed.swing())
}

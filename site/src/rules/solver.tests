// Searches for a sequence of releases that takes a family across. It found the ones in
// families.stet, and the tests use it to look for dead ends.
import ./crossing { Crossing }
import ./forecast { after_catch, chances_within, fair_chance }
import ./time { ticks_per_second }

const patience = 7 * ticks_per_second

pub data Leap { release: Int, landed: Crossing }

// The ticks to let go at, for a player who holds at every other tick and never misses.
pub fn solve(crossing: Crossing) -> List<Int>? {
  if crossing.is_finished() { return some([]) }
  for leap in fair_leaps(crossing) {
    if solve(leap.landed) is some(rest) { return [leap.release] + rest }
  }

  none
}

// The leaps that the next gibbon could make soon, from the middles of fair chances, with the best
// first. A leap is better for the swing that it leaves, and worse for the wait.
pub fn fair_leaps(take crossing: Crossing) -> List<Leap> {
  var leaps = List<Leap>()
  for chance in chances_within(crossing, patience) {
    if chance.size() < fair_chance { continue }
    release = chance.middle()
    while crossing.now() + 1 < release { _ = crossing.tick(true) }
    landed = after_catch(copy crossing) else panic("a chance didn't end in a catch")
    leaps.push(Leap { release, landed })
  }

  leaps.sorted_by(leap => F64(leap.release) * 0.04 - leap.landed.swing())
}

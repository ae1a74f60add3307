// The page can only offer a family that comes with a way across.
import ./crossing { Crossing, Family }
import ./time { ticks_per_second }

// The last gibbon has this long to land.
const longest_flight = 3 * ticks_per_second

pub type CheckedFamily { pub readonly family: Family, pub readonly releases: List<Int> }
  claim takes_across(@family, @releases)

pub fn check(family: Family, releases: [Int]) -> CheckedFamily? {
  claim (result is not none) == takes_across(family, releases)
  claim if result is some(checked) { identical(checked.family, family) }

  if not takes_across(family, releases) { return none }
  CheckedFamily { family, releases }
}

// Whether letting go at these ticks, and holding at all others, takes everyone over without a miss.
fn takes_across(family: Family, releases: [Int]) -> Bool {
  last = releases.last() else return false
  var crossing = Crossing(family)
  while crossing.now() < last + longest_flight { _ = crossing.tick(is_held(releases, crossing)) }
  crossing.is_finished() and crossing.leaps == family.members.size
}

// Whether one who's following `releases` holds during the crossing's next tick.
pub fn is_held(releases: [Int], crossing: Crossing) -> Bool { not releases.has(crossing.now() + 1) }

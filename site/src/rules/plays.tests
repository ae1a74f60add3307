// Ways of playing that several tests share.
import random
import ./chances { chances_within }
import ./checked { is_held }
import ./clearing { Clearing }
import ./crossing { Crossing, Event, Family, rebuilt, resting_loads }
import ./families { FamilyId }
import ./forecast { after_catch }
import ./gibbon { Gibbon }
import ./troop { Troop }

// Each run of a random test tries one of the seven, and one wild family. If it drew from all 67 at
// once, it would seldom try the seven.
pub type Named = FamilyId where not it.is_wild()
pub type Wild = FamilyId where it.is_wild()

pub fn either(named: Named, wild: Wild) -> Family { each(named.family(), wild.family()) }

// A random wait and then a random hold. Each test scales them to the play that it's about.
pub data Fumble { wait: u8, hold: u8 }

pub fn elders_of(family: Family) -> List<Gibbon> {
  family.members.filter(gibbon => gibbon != :little_one)
}

// Every choice from `gibbons`, including none and all.
pub fn subsets_of(gibbons: [Gibbon]) -> List<List<Gibbon>> {
  first = gibbons.first() else return [[]]
  rest = subsets_of(gibbons[1..])
  rest + rest.map(subset => [first] + subset)
}

// How many line up ahead of Little One.
pub fn lenders_in(family: Family) -> Int {
  family.members.find(:little_one) else panic("a family has no Little One")
}

// Wherever it starts, Little One can end up last, by a miss or by stepping aside.
pub fn with_little_one_last(family: Family) -> Family {
  Family { ..family, members: elders_of(family) + [:little_one] }
}

// Plays on for `ticks`, and returns what happened at which tick.
pub fn run(edit crossing: Crossing, ticks: Int, is_held: Bool = false) -> List<(Int, Event)> {
  var log = List<(Int, Event)>()
  for _ in 0..ticks {
    if crossing.tick(is_held) is some(event) { log.push((crossing.now(), event)) }
  }

  log
}

pub fn run_until(edit crossing: Crossing, until: Int, is_held: Bool = false) -> List<(Int, Event)> {
  run(edit crossing, until - crossing.now(), is_held: is_held)
}

pub fn events_in(log: [(Int, Event)]) -> List<Event> { log.map(entry => entry.1) }

// Lets `ticks` go by with no hold, and no early help.
pub fn wait_patiently(edit crossing: Crossing, ticks: Int) {
  for _ in 0..ticks { _ = crossing.tick_patiently(false) }
}

// Plays on to the tick `until`. It lets go at each of `releases`, and holds at every other tick,
// even after the last of them.
pub fn replay(edit crossing: Crossing, releases: [Int], until: Int) {
  while crossing.now() < until { _ = crossing.tick(is_held(releases, crossing)) }
}

// The crossing at the tick `until`, for a player who is still holding after `releases`.
pub fn holding_after(id: FamilyId, releases: [Int], until: Int) -> Crossing {
  var crossing = Crossing(id.family())
  replay(edit crossing, releases, until)
  crossing
}

// The crossing at the landing, for a player who holds until `release`, which has to catch.
pub fn after_catch_at(take crossing: Crossing, release: Int) -> Crossing {
  _ = run_until(edit crossing, release - 1, is_held: true)
  after_catch(crossing) else panic("a chance didn't end in a catch")
}

// The first `count` have each waited a while, and then let go at any tick that catches.
pub fn after_catches(family: Family, count: Int, seed: u32) -> Crossing {
  var crossing = Crossing(family), rng = random.new(seed)
  while crossing.troop.across.size < count {
    _ = run(edit crossing, rng.below(300))
    chance = chances_within(copy crossing, 360).first() else continue
    crossing = after_catch_at(crossing, chance.first + rng.below(chance.size()))
  }

  crossing
}

// Everyone ahead of it has just got over, and the boughs swing in any way that play can leave them.
pub fn at_little_ones_turn(family: Family, seed: u32) -> Crossing {
  after_catches(family, lenders_in(family), seed)
}

// Tries many times to wait and to hold, and keeps the one that leaves the most swing on its return.
// No help comes early meanwhile.
pub fn after_hardest_miss(crossing: Crossing) -> Crossing {
  var best: Crossing? = none
  for wait in 0..360 by 15 {
    for hold in 120..340 by 8 {
      var trial = copy crossing
      for tick in 0..wait + hold { _ = trial.tick_patiently(tick >= wait) }
      while trial.leaps == crossing.leaps and trial.turn is :swinging(_, _) {
        _ = trial.tick_patiently(false)
      }

      if trial.leaps == crossing.leaps { continue }
      while trial.tick_patiently(false) is not some(:rejoined(_)) { expect not trial.is_finished() }
      if trial.swing() > (best?.swing() else 0.0) { best = trial }
    }
  }

  best else panic("no trial leapt")
}

// The same crossing with another mark, so that a test can choose when help sets out.
pub fn with_mark(crossing: Crossing, mark: F64) -> Crossing {
  rebuilt(crossing, crossing.clearing, crossing.troop, mark)
}

// The family's trees at the tick `now`, with only `members` there, all in line.
pub fn with_line(id: FamilyId, members: [Gibbon], now: Int = 0) -> Crossing {
  Crossing(Family { ..id.family(), members }, now: now)
}

// The boughs are at rest at the tick `now`, and all of the family who aren't in `line` are across.
pub fn at_rest(family: Family, line: [Gibbon], now: Int) -> Crossing {
  var troop = Troop(family.members.filter(gibbon => not line.has(gibbon)) + line)
  while troop.line.size > line.size { troop.land() }
  clearing = Clearing(family.setting, resting_loads(troop), now: now)
  rebuilt(Crossing(family), clearing, troop, family.mark)
}

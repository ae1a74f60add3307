// Ways of playing that several tests share.
import random
import ./checked { is_held }
import ./crossing { Crossing, Family }
import ./families { Species }
import ./forecast { after_catch, chances_within }
import ./gibbon { Gibbon }
import ./wild { Wild }

// Each run of a random test tries one of the seven, and one wild family.
pub fn either(species: Species, wild: Wild) -> Family { each(species.family(), wild.family()) }

pub fn elders_of(family: Family) -> List<Gibbon> {
  family.members.filter(gibbon => gibbon != :little_one)
}

// How many line up ahead of Little One.
pub fn lenders_in(family: Family) -> Int {
  family.members.find(:little_one) else panic("a family has no Little One")
}

// Wherever it starts, Little One can end up last, by a miss or by stepping aside.
pub fn with_little_one_last(family: Family) -> Family {
  Family { ..family, members: elders_of(family) + [:little_one] }
}

// Holds throughout, apart from `releases`, up to the tick `until`.
pub fn played(species: Species, releases: [Int], until: Int) -> Crossing {
  var crossing = Crossing(species.family())
  while crossing.now() < until { _ = crossing.tick(is_held(releases, crossing)) }
  crossing
}

// The first `count` have each waited a while, and then let go at any tick that catches.
pub fn after_catches(family: Family, count: Int, seed: u32) -> Crossing {
  var crossing = Crossing(family), rng = random.new(seed)
  while crossing.troop.across.size < count {
    for _ in 0..rng.below(300) { _ = crossing.tick(false) }
    chance = chances_within(copy crossing, 360).first() else continue
    release = chance.first + rng.below(chance.size())
    while crossing.now() + 1 < release { _ = crossing.tick(true) }
    crossing = after_catch(crossing) else panic("a chance didn't end in a catch")
  }

  crossing
}

// Everyone ahead of it has just got over, and the boughs swing in any way that play can leave them.
pub fn at_little_ones_turn(family: Family, seed: u32) -> Crossing {
  after_catches(family, lenders_in(family), seed)
}

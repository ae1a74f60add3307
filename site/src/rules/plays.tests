// Ways of playing that several tests share.
import random
import ./checked { is_held }
import ./crossing { Crossing }
import ./families { Species }
import ./forecast { after_catch, chances_within }

// Holds throughout, apart from `releases`, up to the tick `until`.
pub fn played(species: Species, releases: [Int], until: Int) -> Crossing {
  var crossing = Crossing(species.family())
  while crossing.now() < until { _ = crossing.tick(is_held(releases, crossing)) }
  crossing
}

// The first `count` have each waited a while, and then let go at any tick that catches.
pub fn after_catches(species: Species, count: Int, seed: u32) -> Crossing {
  var crossing = Crossing(species.family()), rng = random.new(seed)
  while crossing.troop.across.size < count {
    for _ in 0..rng.below(300) { _ = crossing.tick(false) }
    chance = chances_within(copy crossing, 360).first() else continue
    release = chance.first + rng.below(chance.size())
    while crossing.now() + 1 < release { _ = crossing.tick(true) }
    crossing = after_catch(crossing) else panic("a chance didn't end in a catch")
  }

  crossing
}

// Everyone else has just got over, and the boughs swing in any way that play can leave them.
pub fn at_little_ones_turn(species: Species, seed: u32) -> Crossing {
  after_catches(species, species.family().members.size - 1, seed)
}

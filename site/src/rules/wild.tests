// What sets the wild families apart. families.tests has what they share with the seven.
import ./chances { chances_within }
import ./clearing { Setting }
import ./crossing { Crossing }
import ./families { FamilyId, wild_families }
import ./forecast { after_catch }
import ./gibbon { Gibbon }
import ./plays { after_catch_at, replay, run, run_until }
import ./solver { solve }

const twelfth = 10
const second = 120

fn numbered(first: Int, last: Int) -> [FamilyId] { wild_families[first - 1..last] }

test "there are sixty wild families, and each row's name has its number" {
  expect wild_families.all(wild => wild.name == "wild_{wild.number()}")
  expect wild_families.map(wild => wild.number()) == List.filled_by(60, i => i + 1)
}

test "a wild family has Little One, never first, and as many different others as its twenty asks" {
  (first, fewest, most) = each((1, 3, 4), (21, 4, 6), (41, 5, 6))
  for wild in numbered(first, first + 19) {
    members = wild.family().members
    expect fewest <= members.size <= most and Set.of(members).size == members.size
    expect members[1..].has(:little_one)
  }
}

test "Little One isn't last in at least ten of the middle twenty" {
  expect numbered(21, 40).count(wild => wild.family().members.last() != :little_one) >= 10
}

test "neighbors differ in species and in who's in them, and no two have the same trees" {
  for index, wild in wild_families {
    for earlier in wild_families[..index] {
      expect Setting { ..earlier.family().setting, wind: 0.0 }
        != Setting { ..wild.family().setting, wind: 0.0 }
    }

    next = wild_families.get(index + 1) else continue
    expect next.species != wild.species
    expect next.members.map(it => it.name).sorted() != wild.members.map(it => it.name).sorted()
  }
}

fn spread_of(settings: [Setting], measure: fn(Setting) -> F64) -> F64 {
  values = settings.map(measure)
  (values.max() else 0.0) - (values.min() else 0.0)
}

test "the gap, the height, the spring, the timing and the wind all vary, in each twenty" {
  first = each(1, 21, 41)
  settings = numbered(first, first + 19).map(wild => wild.family().setting)
  expect spread_of(settings, it => it.width) >= 90.0
  expect spread_of(settings, it => it.rise) >= 80.0
  expect spread_of(settings, it => it.give) >= 0.8
  expect spread_of(settings, it => it.near_period) >= 0.7
  expect spread_of(settings, it => it.far_period - it.near_period) >= 1.0
  expect spread_of(settings, it => it.wind) >= 12.0
}

test "each release has a twelfth of a second's room, and comes within eight seconds of the last" {
  wild = each(wild_families)
  releases = wild.checked().releases
  var crossing = Crossing(wild.family()), last = 0
  for release in releases {
    expect 0 < release - last <= 8 * second
    replay(edit crossing, releases, release - twelfth)
    expect chances_within(copy crossing, 2 * twelfth)
      .any(chance => chance.first <= release - twelfth / 2 and release + twelfth / 2 <= chance.last)
    last = release
  }
}

type Ending = perfect | no_chance_for(Gibbon)

// Holds from the tick `start`, and lets go in the middle of each gibbon's first chance of a twelfth
// of a second. A chance of an even length has two middles, and `rounds_up` takes the later.
fn haste(wild: FamilyId, start: Int, rounds_up: Bool) -> Ending {
  var crossing = Crossing(wild.family())
  _ = run(edit crossing, start)
  while crossing.troop.line.first() is some(gibbon) {
    chance = chances_within(copy crossing, longest_hold(copy crossing))
        .first_where(it => it.size() >= twelfth)
      else return :no_chance_for(gibbon)

    release = (chance.first + chance.last + Int(rounds_up)) / 2
    expect run_until(edit crossing, release - 1, is_held: true).is_empty()
    crossing = after_catch_at(crossing, release)
  }

  expect crossing.is_finished() and crossing.leaps == wild.members.size
  :perfect
}

// Little One is held for a second past when the swing is spent, and anyone else for eight.
fn longest_hold(take crossing: Crossing) -> Int {
  if not crossing.is_little_one_next() { return 8 * second }
  start = crossing.now()
  while not crossing.is_swing_spent { _ = crossing.tick(true) }
  crossing.now() - start + second
}

test "haste is perfect in the first twenty" {
  wild = each(numbered(1, 20))
  expect haste(wild, 0, each(false, true)) == :perfect and not wild.needs_planning()
}

test "haste leaves Little One no chance in the last twenty, even one or two seconds late" {
  wild = each(numbered(41, 60))
  expect haste(wild, each(0..=2) * second, each(false, true)) == :no_chance_for(:little_one)

  // With nobody behind it, someone has to go back, and that costs a leap.
  expect wild.members.last() == :little_one and wild.needs_planning()
}

test "one who waits for better moments can be perfect in the last twenty, even after a late start" {
  wild = each(numbered(41, 60))
  var crossing = Crossing(wild.family())
  _ = run(edit crossing, each(0..=2) * second)
  expect solve(crossing)?.size == wild.members.size
}

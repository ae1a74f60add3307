// What the brief promises of every family. Each test tries the seven and the wild ones.
import ./catalog { FamilyId, all_families }
import ./checked { is_held }
import ./crossing { Crossing, resting_loads }
import ./forecast { chances_within, fair_chance, next_chance }
import ./gibbon { Gibbon }
import ./plays { Fumble, after_hardest_miss, at_rest, either, elders_of, run }
import ./solver { fair_leaps, solve }
import ./time { ticks_per_second }
import ./troop { Troop }
import ./wild { Wild }

fn with_line(id: FamilyId, members: [Gibbon], now: Int = 0) -> Crossing {
  Crossing(Family { ..id.family(), members }, now: now)
}

test "in the seven, Little One lines up last, and no role comes twice" {
  members = each(Species.all).family().members
  expect members.last() == :little_one
  expect Set.of(members).size == members.size
}

test "the stored releases are the solver's, which a person could hit" {
  id = each(all_families)
  expect solve(Crossing(id.family())) == id.checked().releases
}

test "every leap before the last brings the boughs closer than they ever are at rest" {
  id = each(all_families)
  family = id.family()
  narrowest = family.setting.gap_at_rest(resting_loads(Troop(family.members)))
  var crossing = Crossing(family)
  while crossing.troop.line.size > 1 {
    if crossing.tick(is_held(id.checked().releases, crossing)) is not some(:caught(_, _)) {
      continue
    }

    expect closest_gap(copy crossing) < narrowest - 20.0
  }
}

fn closest_gap(take crossing: Crossing) -> F64 {
  var closest = crossing.clearing.gap()
  for _ in 0..4 * ticks_per_second {
    _ = crossing.tick(false)
    closest = min(closest, crossing.clearing.gap())
  }

  closest
}

test "Little One has no chance from boughs at rest, whoever weighs them down" {
  id = each(all_families)
  elders = elders_of(id.family())

  // The wind's two gusts come round in about 5 and 12 seconds.
  now = each(0..20) * 150
  for count in 0..=elders.size {
    crossing = with_line(id, [:little_one] + elders[..count], now: now)
    expect chances_within(crossing, 3 * ticks_per_second).is_empty()
  }
}

test "Little One can't work up enough swing by leaping alone, however it's timed" {
  var crossing = with_line(each(all_families), [:little_one])
  for _ in 0..8 {
    expect chances_within(copy crossing, 6 * ticks_per_second).is_empty()
    crossing = after_hardest_miss(crossing)
  }
}

test "everyone else has a fair chance from rest, even at the widest gap" {
  id = each(all_families)
  for gibbon in elders_of(id.family()) { expect not fair_leaps(with_line(id, [gibbon])).is_empty() }
}

// Every choice from `gibbons`, including none and all.
fn subsets_of(gibbons: [Gibbon]) -> List<List<Gibbon>> {
  first = gibbons.first() else return [[]]
  rest = subsets_of(gibbons[1..])
  rest + rest.map(subset => [first] + subset)
}

// Waiting brings any crossing to rest. So between them, these two leave no dead end.
test "from rest, anyone bigger has a fair chance and Little One has none, whoever is across" {
  family = each(all_families).family()
  for index, waiting in subsets_of(elders_of(family)) {
    now = index * 150
    expect chances_within(at_rest(family, [:little_one] + waiting, now), 360).is_empty()
    for first in waiting {
      line = [first] + waiting.filter(gibbon => gibbon != first)
      for crossing in [at_rest(family, line, now), at_rest(family, line + [:little_one], now)] {
        expect next_chance(crossing, fair_chance, 600, even_if_spent: true) is not none
      }
    }
  }
}

test "from rest, the heaviest can lend Little One a fair chance on its own" {
  family = each(all_families).family()
  helper = family.members.max_by(gibbon => gibbon.weight) else panic("a family is empty")
  for moment in 0..5 {
    expect fair_leaps(at_rest(family, [helper, :little_one], moment * 300))
      .any(leap => next_chance(copy leap.landed, fair_chance, 600) is not none)
  }
}

test "no run of mistakes strands a family" (species: Species, wild: Wild, fumbles: List<Fumble>) {
  set_time_limit(120s)
  var crossing = Crossing(either(species, wild))
  for fumble in fumbles {
    _ = run(edit crossing, Int(fumble.wait) * 3)
    _ = run(edit crossing, Int(fumble.hold) + 60, is_held: true)
  }

  // From here on the player takes each good leap, and otherwise waits for the family to regroup.
  for _ in 0..30 {
    if crossing.is_finished() { break }
    if fair_leaps(copy crossing).first() is some(leap) {
      crossing = copy leap.landed
    } else {
      _ = run(edit crossing, 30 * ticks_per_second)
    }
  }

  expect crossing.is_finished()
}

test "the boughs never touch, even when every leap adds all the swing that it can" {
  var crossing = Crossing(each(all_families).family())
  while fair_leaps(copy crossing).first() is some(leap) {
    crossing = copy leap.landed
    expect closest_gap(copy crossing) > 60.0
  }
}

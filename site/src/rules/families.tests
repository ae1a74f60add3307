// What the brief promises of every family. Each test tries the seven and the wild ones.
// borrowing.tests has the promise that Little One can't cross alone.
import ./checked { is_held }
import ./crossing { Crossing, resting_loads }
import ./forecast { fair_chance, next_chance }
import ./plays { Fumble, Named, Wild, at_rest, either, elders_of, run, subsets_of, with_line }
import ./solver { fair_leaps, solve }
import ./time { ticks_per_second }
import ./troop { Troop }

test "the wild families follow the seven, in order" {
  expect FamilyId.lar.next() == :agile
  expect FamilyId.hainan.next() == :wild_1
  expect FamilyId.wild_59.next() == :wild_60
  expect FamilyId.wild_60.next() is none
}

test "the seven are named for their species, in order, and their scores are saved by that name" {
  expect named_families.map(id => id.species) == Species.all
  expect named_families.map(id => id.name)
    == ["lar", "agile", "yellow_cheeked", "silvery", "pileated", "hoolock", "hainan"]
}

test "in the seven, Little One lines up last, and no role comes twice" {
  members = each(named_families).family().members
  expect members.last() == :little_one
  expect Set.of(members).size == members.size
}

test "the stored releases are the solver's, which a person could hit" {
  id = each(FamilyId.all)
  expect solve(Crossing(id.family())) == id.checked().releases
}

test "every leap before the last brings the boughs closer than they ever are at rest" {
  id = each(FamilyId.all)
  family = id.family()
  narrowest = family.setting.gap_at_rest(resting_loads(Troop(family.members)))
  var crossing = Crossing(family)
  while crossing.troop.line.size > 1 {
    if crossing.tick(is_held(id.checked().releases, crossing)) is not some(:caught(_, _)) {
      continue
    }

    expect closest_gap(copy crossing) < narrowest - 20.0
  }
}

fn closest_gap(take crossing: Crossing) -> F64 {
  var closest = crossing.clearing.gap()
  for _ in 0..4 * ticks_per_second {
    _ = crossing.tick(false)
    closest = min(closest, crossing.clearing.gap())
  }

  closest
}

test "everyone but Little One has a fair chance from rest, even at the widest gap" {
  id = each(FamilyId.all)
  for gibbon in elders_of(id.family()) { expect not fair_leaps(with_line(id, [gibbon])).is_empty() }
}

// Waiting brings any crossing to rest. So between them, this test and the next leave no dead end.
test "from rest, anyone bigger than Little One has a fair chance, whoever is across" {
  family = each(FamilyId.all).family()
  for index, waiting in subsets_of(elders_of(family)) {
    now = index * 150
    for first in waiting {
      line = [first] + waiting.filter(gibbon => gibbon != first)
      for crossing in [at_rest(family, line, now), at_rest(family, line + [:little_one], now)] {
        expect next_chance(crossing, fair_chance, 600, even_if_spent: true) is not none
      }
    }
  }
}

test "from rest, the heaviest can lend Little One a fair chance on its own" {
  family = each(FamilyId.all).family()
  helper = family.members.max_by(gibbon => gibbon.weight) else panic("a family is empty")
  for moment in 0..5 {
    expect fair_leaps(at_rest(family, [helper, :little_one], moment * 300))
      .any(leap => next_chance(copy leap.landed, fair_chance, 600) is not none)
  }
}

test "no run of mistakes strands a family" (named: Named, wild: Wild, fumbles: List<Fumble>) {
  set_time_limit(120s)
  var crossing = Crossing(either(named, wild))
  for fumble in fumbles {
    _ = run(edit crossing, Int(fumble.wait) * 3)
    _ = run(edit crossing, Int(fumble.hold) + 60, is_held: true)
  }

  // From here on the player takes each good leap, and otherwise waits for the family to regroup.
  for _ in 0..30 {
    if crossing.is_finished() { break }
    if fair_leaps(copy crossing).first() is some(leap) {
      crossing = copy leap.landed
    } else {
      _ = run(edit crossing, 30 * ticks_per_second)
    }
  }

  expect crossing.is_finished()
}

test "the boughs never touch, even when every leap adds all the swing that it can" {
  var crossing = Crossing(each(FamilyId.all).family())
  while fair_leaps(copy crossing).first() is some(leap) {
    crossing = copy leap.landed
    expect closest_gap(copy crossing) > 60.0
  }
}

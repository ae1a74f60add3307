// Little One can cross only on a swing that someone else's leap has lent it. These tests try that
// from boughs at rest, and then as it comes up in play, with the others across and the swing dead.
import ./chances { chances_within }
import ./checked { is_held }
import ./crossing { Crossing, Family }
import ./families { FamilyId }
import ./forecast { after_catch, fair_chance }
import ./plays {
  Fumble, Named, Wild, after_catch_at, after_catches, after_hardest_miss, at_little_ones_turn,
  at_rest, either, elders_of, run, subsets_of, wait_patiently, with_line, with_little_one_last,
  with_mark,
}
import ./time { ticks_per_second }

// The wind's two gusts come round in about 5 and 12 seconds, so moments this far apart differ.
const between_winds = 150

// In this time a swing fades to a 4,000th.
const dying_ticks = 100 * ticks_per_second

test "Little One has no chance from boughs at rest, whoever weighs them down" {
  id = each(FamilyId.all)
  elders = elders_of(id.family())
  now = each(0..20) * between_winds
  for count in 0..=elders.size {
    crossing = with_line(id, [:little_one] + elders[..count], now: now)
    expect chances_within(crossing, 3 * ticks_per_second).is_empty()
  }
}

test "Little One has no chance from boughs at rest, whoever is across" {
  family = each(FamilyId.all).family()
  for index, waiting in subsets_of(elders_of(family)) {
    crossing = at_rest(family, [:little_one] + waiting, index * between_winds)
    expect chances_within(crossing, 3 * ticks_per_second).is_empty()
  }
}

test "Little One can't work up enough swing by leaping alone, however it's timed" {
  var crossing = with_line(each(FamilyId.all), [:little_one])
  for _ in 0..8 {
    expect chances_within(copy crossing, 6 * ticks_per_second).is_empty()
    crossing = after_hardest_miss(crossing)
  }
}

// Everyone but Little One has crossed, by the family's own releases if it lines up last.
fn others_across(id: FamilyId, family: Family) -> Crossing {
  if family.members.last() != :little_one {
    return at_little_ones_turn(with_little_one_last(family), 0)
  }

  var crossing = Crossing(family)
  while crossing.troop.line.size > 1 { _ = crossing.tick(is_held(id.checked().releases, crossing)) }

  crossing
}

// The swing has died too. With patient ticks and a mark of 0, nobody has gone back to help.
fn left_alone(id: FamilyId) -> Crossing {
  var crossing = others_across(id, Family { ..id.family(), mark: 0.0 })
  wait_patiently(edit crossing, dying_ticks)
  expect crossing.troop.line == [:little_one] and crossing.troop.climbers.is_empty()
  crossing
}

test "Little One has no chance once the others are across and the swing has died" {
  var crossing = left_alone(each(FamilyId.all))
  for _ in 0..20 {
    expect chances_within(copy crossing, 3 * ticks_per_second, patiently: true).is_empty()
    wait_patiently(edit crossing, between_winds)
  }
}

test "Little One can't work up a chance by its own misses, once the others are across" {
  var crossing = left_alone(each(FamilyId.all))
  for _ in 0..8 {
    crossing = after_hardest_miss(crossing)
    expect chances_within(copy crossing, 6 * ticks_per_second, patiently: true).is_empty()
  }
}

test "holding Little One for over a minute gives it no chance, once its helper is back in line" {
  id = each(FamilyId.all)
  var crossing = others_across(id, id.family())
  _ = run(edit crossing, dying_ticks, is_held: true)
  expect crossing.troop.line.size == 2 and crossing.troop.line[0] == :little_one
  expect chances_within(crossing, 20 * ticks_per_second).is_empty()
}

// Whether the bounce of a helper climbing onto the near bough gives Little One a chance, if it
// starts to swing `late` ticks after the helper has set out.
fn has_chance_from_bounce(id: FamilyId, alone: Crossing, late: Int) -> Bool {
  var crossing = with_mark(alone, id.family().mark)
  expect crossing.tick(false) is some(:went_back(_))
  _ = run(edit crossing, late)
  while crossing.tick(true) is not some(:rejoined(_)) {}
  not chances_within(crossing, 2 * ticks_per_second).is_empty()
}

test "the weight of a helper who climbs back onto a dead bough gives Little One no chance" {
  set_time_limit(120s)
  id = each(FamilyId.all)
  var alone = left_alone(id)
  for _ in 0..20 {
    for late in 0..440 by 20 { expect not has_chance_from_bounce(id, alone, late) }
    wait_patiently(edit alone, between_winds)
  }
}

test "however the game is played, Little One has no chance with under half the mark's swing" (
  named: Named,
  wild: Wild,
  seed: u32,
  fumbles: List<Fumble>,
) {
  set_time_limit(120s)
  var crossing = each(
    others_across(named, named.family()),
    others_across(wild, wild.family()),
    at_little_ones_turn(wild.family(), seed),
  )

  for fumble in fumbles[..min(fumbles.size, 12)] {
    _ = run(edit crossing, Int(fumble.wait) * 8)
    for _ in 0..Int(fumble.hold) * 4 {
      is_faint = crossing.swing() < crossing.mark / 2.0
      if is_faint and crossing.troop.line.first() == :little_one {
        expect after_catch(copy crossing) is none
      }

      _ = crossing.tick(true)
    }
  }
}

test "a last lender who leaves less than the mark gives Little One no fair chance" (
  named: Named,
  wild: Wild,
  seed: u32,
) {
  set_time_limit(120s)
  crossing = at_little_ones_turn(with_little_one_last(either(named, wild)), seed)
  if crossing.swing() >= crossing.mark { return }
  expect chances_within(crossing, 10 * ticks_per_second).all(chance => chance.size() < fair_chance)
}

test "in the Agile family, a helper's weight can give a fair chance after a leap under the mark" {
  var crossing = after_catches(FamilyId.agile.family(), 1, 1)
  _ = run(edit crossing, 260)
  landed = after_catch_at(crossing, 835)
  expect landed.now() == 930 and landed.swing() < landed.mark

  // Father is back on the bough at tick 1410.
  expect chances_within(landed, 1200).map(chance => (chance.first, chance.last)) == [(1465, 1475)]
}

test "if the trees keep the same time, a good leap gives a chance on each swing of the bough" {
  id = each(FamilyId.lar, :agile, :yellow_cheeked, :silvery, :hoolock)
  setting = id.family().setting
  expect setting.near_period == setting.far_period

  period = (setting.near_period * F64(ticks_per_second)).round().to_int_clamped()
  chances = chances_within(others_across(id, id.family()), 4 * period)
  expect chances.size >= 3

  // Little One is still falling into step at the first.
  expect (chances[1].middle() - chances[0].middle() - period).abs() <= 40
  expect (chances[2].middle() - chances[1].middle() - period).abs() <= 4
}

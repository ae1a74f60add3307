// Help sets out as soon as a swing has no chance left for Little One, and no sooner.
import ./chances { chances_before_the_mark }
import ./checked { is_held }
import ./crossing { Crossing, Event }
import ./families { FamilyId, wild_families }
import ./forecast { after_catch }
import ./plays {
  Fumble, Named, Wild, after_catches, either, events_in, holding_after, lenders_in, replay, run,
  run_until,
}
import ./solver { solve }

test "a landing that leaves no chance sends the heaviest back at once, and the family gets over" {
  var crossing = holding_after(:hainan, [144, 408, 954, 1412, 1713], 1713)
  expect run_until(edit crossing, 1833) is [(1833, :caught(:sister, _))]
  expect crossing.swing().is_near(144.0, 1.0)
  expect run_until(edit crossing, 1834) == [(1834, :went_back(:father))]
  expect crossing.swing().is_near(144.0, 1.0)
  expect run_until(edit crossing, 2400) == [(2314, :rejoined(:father)), (2315, :stepped_aside)]

  releases = solve(crossing) else panic("the family is stranded")
  replay(edit crossing, releases, crossing.now() + 3000)
  expect crossing.is_finished() and crossing.leaps == 7
}

test "with no chance ahead, Little One steps aside as it reaches the tip" {
  var crossing = holding_after(:pileated, [60, 523, 1074, 1311], 1353)
  expect crossing.troop.line == [:little_one, :father] and crossing.troop.across.size == 3
  expect run_until(edit crossing, 3000) == [(1423, :stepped_aside)]
  expect crossing.troop.line == [:father, :little_one] and crossing.leaps == 4
}

test "while Little One is held, help waits for its last chance to go by" {
  var crossing = holding_after(:lar, [136], 1279)
  expect crossing.troop.across == [:mother]
  expect after_catch(copy crossing)?.is_finished() == true
  expect run_until(edit crossing, 1500, is_held: true) == [(1283, :went_back(:mother))]
}

test "with a family's own releases, nobody goes back or steps aside" {
  id = each(FamilyId.all)
  var crossing = Crossing(id.family())
  for _ in 0..3600 {
    event = crossing.tick(is_held(id.checked().releases, crossing))
    expect event is (none | some(:took_off(_) | :caught(_, _)))
  }

  expect crossing.is_finished() and crossing.leaps == id.family().members.size
}

test "once Little One is over, one who misses climbs back, nobody goes back, and all get over" {
  wild = each(wild_families.filter(it => it.members.last() != :little_one))
  var crossing = Crossing(wild.family())
  while not crossing.is_little_one_over() { _ = crossing.tick(is_held(wild.releases, crossing)) }
  expect run(edit crossing, 12_000).is_empty()

  (next, behind) = (crossing.troop.line[0], copy crossing.troop.line[1..])
  expect run(edit crossing, 40, is_held: true).is_empty()
  expect events_in(run(edit crossing, 12_000)) == [:took_off(next), :missed(next), :rejoined(next)]
  expect crossing.troop.line == behind + [next]

  releases = solve(crossing) else panic("the family is stranded")
  replay(edit crossing, releases, crossing.now() + 3600)
  expect crossing.is_finished() and crossing.leaps == wild.members.size + 1
}

test "a swing is spent early just when trying every release finds no chance before the mark" (
  named: Named,
  wild: Wild,
  is_last: Bool,
  seed: u32,
  fumbles: [Fumble; 5],
) {
  set_time_limit(120s)
  family = either(named, wild)
  count = lenders_in(family) - if is_last { 0 } else { 1 }
  var crossing = after_catches(family, count, seed), next_look = 0
  for fumble in fumbles {
    wait = Int(fumble.wait) * 3
    for tick in 0..wait + Int(fumble.hold) * 3 {
      var patient = copy crossing
      expect crossing.tick(tick >= wait) == patient.tick_patiently(tick >= wait)
      expect crossing.clearing == patient.clearing and crossing.troop == patient.troop

      var is_spent = patient.is_swing_spent
      takes_hold = patient.turn is :swinging(since, _) and since == patient.now()
      if is_spent or patient.troop.line.first() != :little_one or patient.turn is :flying(_, _) {
        next_look = 0
      } else if takes_hold or patient.now() >= next_look {
        match chances_before_the_mark(patient).first() {
          some(chance) => next_look = chance.last
          none => is_spent = true
        }
      }

      expect crossing.is_swing_spent == is_spent
    }
  }
}

import ./plays { events_in, run }

fn family_of(members: [Gibbon]) -> Crossing {
  Crossing(Family { members, setting: Setting { width: 330.0, wind: 0.0 }, mark: 45.0 })
}

// Holds for `ticks`, lets go, and returns how the leap ended.
fn Crossing.leap(edit self, ticks: Int) -> Event {
  _ = run(edit self, ticks, is_held: true)
  expect @tick(false) is some(:took_off(_))
  loop {
    if @tick(false) is some(event) and event is (:caught(_, _) | :missed(_)) { return event }
  }
}

// Mother comes forward through the bottom of her swing after 117 ticks.
const good_hold = 132
const backward_hold = 40

test "nothing moves in still air until the player holds" {
  var crossing = family_of([:mother, :little_one])
  start = crossing.clearing.gap()
  expect run(edit crossing, 1000).is_empty()
  expect crossing.clearing.gap() == start and crossing.turn == :hanging
}

test "a gibbon swings for as long as it's held" {
  var crossing = family_of([:mother, :little_one])
  expect run(edit crossing, 30 * ticks_per_second, is_held: true).is_empty()
  expect crossing.turn is :swinging(_, _) and crossing.leaps == 0
}

test "a tap isn't a leap" {
  var crossing = family_of([:mother, :little_one])
  _ = run(edit crossing, 10, is_held: true)
  expect run(edit crossing, 200).is_empty() and crossing.turn == :hanging and crossing.leaps == 0
}

test "a takeoff kicks only the near bough, and the landing rocks the far one" {
  var crossing = family_of([:mother, :little_one])
  _ = run(edit crossing, good_hold, is_held: true)
  expect crossing.tick(false) == :took_off(:mother)
  expect crossing.clearing.near.speed < -100.0
  while crossing.turn is :flying(_, _) {
    expect crossing.clearing.far.speed == 0.0
    _ = crossing.tick(false)
  }

  expect crossing.clearing.far.speed < -100.0
  expect crossing.troop.across == [:mother] and crossing.leaps == 1
}

test "after a leap the gap closes for a moment, and then settles wider than it was" {
  var crossing = family_of([:mother, :little_one])
  start = crossing.clearing.gap()
  _ = crossing.leap(good_hold)
  var narrowest = start
  for _ in 0..300 {
    _ = crossing.tick(false)
    narrowest = min(narrowest, crossing.clearing.gap())
  }

  expect narrowest < start - 50.0

  // Her 8 kilograms bent the near bough by 16, and bend the far one by 4.
  expect crossing.clearing.setting.gap_at_rest(resting_loads(crossing.troop))
    .is_near(start + 12.0 * 0.96, 1e-9)
}

test "a gibbon that misses climbs back to the end of the line" {
  var crossing = family_of([:mother, :father, :brother])
  expect crossing.leap(backward_hold) == :missed(:mother)
  expect run(edit crossing, climbing_ticks - 1).is_empty()
  expect crossing.tick(false) == :rejoined(:mother)
  expect crossing.troop.line == [:father, :brother, :mother]
}

test "a lone gibbon that misses gets another turn" {
  var crossing = family_of([:mother])
  _ = crossing.leap(backward_hold)
  _ = run(edit crossing, 60 * ticks_per_second)
  expect not crossing.is_finished()
  expect crossing.leap(good_hold) is :caught(:mother, _)
  expect crossing.is_finished() and crossing.leaps == 2
}

test "once the swing has died, the heaviest goes back for Little One, and leaps first" {
  var crossing = family_of([:mother, :father, :little_one])
  _ = crossing.leap(good_hold)
  _ = run(edit crossing, 100 * ticks_per_second)
  expect crossing.leap(good_hold + 6) is :caught(:father, _)
  expect run(edit crossing, 5 * ticks_per_second).is_empty()
  expect events_in(run(edit crossing, 100 * ticks_per_second))
    == [:went_back(:father), :rejoined(:father), :stepped_aside]
  expect crossing.troop.line == [:father, :little_one] and crossing.troop.across == [:mother]
}

test "Little One steps aside for one who missed, and nobody else goes back" {
  var crossing = family_of([:mother, :father, :little_one])
  _ = crossing.leap(good_hold)
  _ = run(edit crossing, 100 * ticks_per_second)
  expect crossing.leap(backward_hold) == :missed(:father)
  expect events_in(run(edit crossing, 100 * ticks_per_second))
    == [:rejoined(:father), :stepped_aside]
}

test "Little One is never taken off the tip while it's held" {
  var crossing = family_of([:mother, :little_one])
  _ = crossing.leap(good_hold)
  expect events_in(run(edit crossing, 100 * ticks_per_second, is_held: true))
    == [:went_back(:mother), :rejoined(:mother)]
  expect crossing.tick(false) == :took_off(:little_one)
}

// No other file has the right to write these fields, so plays.tests sets up crossings through this.
pub fn rebuilt(crossing: Crossing, clearing: Clearing, troop: Troop, mark: F64) -> Crossing {
  Crossing { ..crossing, clearing, troop, mark }
}

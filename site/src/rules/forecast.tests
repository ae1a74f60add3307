import ./chances { chances_within }
import ./plays { Named, Wild, at_little_ones_turn, either, run, wait_patiently }

test "a release catches exactly when it's within a chance" (named: Named, wild: Wild, hold: u8) {
  var crossing = Crossing(either(named, wild))
  chances = chances_within(crossing, 260)
  _ = run(edit crossing, Int(hold), is_held: true)
  release = crossing.now() + 1
  _ = run(edit crossing, 300)
  expect chances.any(chance => chance.first <= release <= chance.last)
    == (crossing.troop.across.size == 1)
}

test "the quick search finds the chance that trying every release finds" (
  named: Named,
  wild: Wild,
  seed: u32,
  wait: u8,
) {
  var crossing = at_little_ones_turn(either(named, wild), seed)
  wait_patiently(edit crossing, Int(wait))

  var end = copy crossing
  while end.now() < crossing.now() + 700 and not end.is_swing_spent { _ = end.tick_patiently(true) }
  chances =
    chances_within(copy crossing, 760, patiently: true).filter(chance => chance.first <= end.now())
  for size in [1, 4, fair_chance, 17] {
    expect next_chance(copy crossing, size, 700)
      == chances.first_where(chance => chance.size() >= size)
  }
}

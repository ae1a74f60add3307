import ./families { Species }
import ./plays { at_little_ones_turn, either }
import ./wild { Wild }

test "a release catches exactly when it's within a chance" (
  species: Species,
  wild: Wild,
  hold: u8,
) {
  var crossing = Crossing(either(species, wild))
  chances = chances_within(crossing, 260)
  for _ in 0..Int(hold) { _ = crossing.tick(true) }
  release = crossing.now() + 1
  for _ in 0..300 { _ = crossing.tick(false) }
  expect chances.any(chance => chance.first <= release <= chance.last)
    == (crossing.troop.across.size == 1)
}

test "the quick search finds the chance that trying every release finds" (
  species: Species,
  wild: Wild,
  seed: u32,
  wait: u8,
) {
  var crossing = at_little_ones_turn(either(species, wild), seed)
  for _ in 0..Int(wait) { _ = crossing.tick_patiently(false) }

  var end = copy crossing
  while end.now() < crossing.now() + 700 and not end.is_swing_spent { _ = end.tick_patiently(true) }
  chances =
    chances_within(copy crossing, 760, patiently: true).filter(chance => chance.first <= end.now())
  for size in [1, 4, fair_chance, 17] {
    expect next_chance(copy crossing, size, 700)
      == chances.first_where(chance => chance.size() >= size)
  }
}

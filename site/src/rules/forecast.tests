import ./families { Species }

test "a release catches exactly when it's within a chance" (species: Species, hold: u8) {
  var crossing = Crossing(species.family())
  chances = chances_within(crossing, 260)
  for _ in 0..Int(hold) { _ = crossing.tick(true) }
  release = crossing.now() + 1
  for _ in 0..300 { _ = crossing.tick(false) }
  expect chances.any(chance => chance.first <= release <= chance.last)
    == (crossing.troop.across.size == 1)
}

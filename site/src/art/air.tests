import ../rules/families { Species }

test "a takeoff and a landing each shake leaves loose, which are gone a few seconds later" {
  var crossing = Crossing(Species.lar.family()), cast = Cast(crossing), air = Air()
  for tick in 1..=700 {
    event = crossing.tick(tick < 137)
    cast.follow(crossing, event)
    air.follow(crossing, cast, event)
    if tick == 260 {
      expect air.flurries.map(flurry => flurry.at.x.sign()) == [-1.0, 1.0]
    }
  }

  expect air.flurries.is_empty()
}

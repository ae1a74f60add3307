fn three() -> Troop { Troop([:father, :mother, :little_one]) }

test "a gibbon that misses comes back at the end of the line" {
  var troop = three()
  troop.fall(10)
  expect troop.line == [:mother, :little_one]
  troop.rejoin()
  expect troop.line == [:mother, :little_one, :father]
}

test "those who miss come back in the order that they fell" {
  var troop = three()
  troop.fall(10)
  troop.fall(20)
  troop.rejoin()
  expect troop.line == [:little_one, :father]
  expect troop.climbers == [Climber { gibbon: :mother, since: 20 }]
}

test "a family isn't across while one of them is climbing" {
  var troop = three()
  troop.land()
  troop.land()
  troop.fall(10)
  expect troop.line.is_empty() and not troop.is_across()
  troop.rejoin()
  troop.land()
  expect troop.is_across()
}

test "one who goes back can go ahead of the one who waited" {
  var troop = three()
  troop.land()
  troop.land()
  troop.go_back(0, 10)
  troop.rejoin()
  troop.step_aside()
  expect troop.line == [:father, :little_one] and troop.across == [:mother]
}

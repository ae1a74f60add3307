test "no gust is stronger than the wind's strength" (now: u32, x: i8) {
  expect wind_at(10.0, now, F64(x)).abs() <= 10.0
  expect wind_at(0.0, now, F64(x)) == 0.0
}

test "a gust reaches the far side later" {
  expect wind_at(10.0, 420, 200.0).is_near(wind_at(10.0, 300, -200.0), 1e-9)
}

import ./time { ticks_per_second }

fn bare(side: Side) -> Bough { Bough(side, Vector {}, 2.0, 0.0) }

fn after(take bough: Bough, ticks: Int, load: F64 = 0.0, wind: F64 = 0.0) -> Bough {
  for _ in 0..ticks { bough.sway(load, wind) }
  bough
}

test "a bare bough in still air doesn't move" (side: Side) {
  expect after(bare(side), 1000) == bare(side)
}

test "a load bends either bough down and toward the gap" {
  near = after(bare(:near), 120 * ticks_per_second, load: 100.0).tip()
  far = after(bare(:far), 120 * ticks_per_second, load: 100.0).tip()
  expect near.x.is_near(96.0, 0.01) and near.y.is_near(28.0, 0.01)
  expect far.x.is_near(-96.0, 0.01) and far.y.is_near(28.0, 0.01)
}

test "the wind leans both trees the same way" (side: Side) {
  expect after(bare(side), 120 * ticks_per_second, wind: 10.0).tip().x.is_near(9.6, 0.01)
}

test "a kick sends a bough away from the gap, and it swings back past its rest" {
  var bough = bare(:near)
  bough.kick(100.0)

  // The first swing is 100 / pi wide, less what has faded.
  expect after(bough, 60).bend.is_near(-30.5, 0.3)
  expect after(bough, 120).bend.is_near(0.0, 0.3)
  expect after(bough, 180).bend.is_near(28.1, 0.3)
}

test "a swing fades to about a third in twelve seconds" {
  var bough = bare(:far)
  bough.kick(100.0)
  expect (
    after(bough, 12 * ticks_per_second).rhythm(0.0, 0.0).width / bough.rhythm(0.0, 0.0).width
  ).is_near(0.368, 0.01)
}

test "the curve ends at the tip, and its root stays put" (side: Side) {
  bent = after(bare(side), 50, load: 80.0)
  expect (bent.point(1.0) - bent.tip()).length() < 1e-9
  expect bent.point(0.0) == bare(side).point(0.0)
}

const calm = Setting { width: 400.0, wind: 0.0 }

test "the boughs settle at the gap that's worked out for them" (near: u8, far: u8) {
  loads = Loads { near: F64(near % 40), far: F64(far % 40) }
  var clearing = Clearing(calm, Loads { near: 20.0, far: 0.0 })
  for _ in 0..16_000 { clearing.tick(loads) }
  expect clearing.gap().is_near(calm.gap_at_rest(loads), 0.01)
  expect clearing.swing(loads) < 0.01
}

test "the wind stirs the boughs, but gives them next to no swing" {
  loads = Loads { near: 10.0, far: 0.0 }
  var clearing = Clearing(Setting { width: 400.0, wind: 20.0 }, loads)
  var least = clearing.near.bend, most = clearing.near.bend
  for _ in 0..12_000 {
    clearing.tick(loads)
    least = min(least, clearing.near.bend)
    most = max(most, clearing.near.bend)
    expect clearing.swing(loads) < 25.0
  }

  expect most - least > 30.0
}

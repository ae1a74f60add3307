test "a crossing goes the same way at any frame rate" {
  frames_a_second = each(20, 60, 144)
  var session = Session(:lar)
  session.hold()
  for _ in 0..frames_a_second * 3 { _ = session.advance(1.0 / F64(frames_a_second)) }

  var crossing = Crossing(Species.lar.family())
  while crossing.now() < session.crossing.now() { _ = crossing.tick(true) }
  expect 359 <= crossing.now() <= 360 and session.crossing == crossing
}

test "a release isn't lost if the player presses again before the next frame" {
  var session = Session(:lar)
  session.hold()
  _ = session.advance(1.1)
  session.let_go()
  session.hold()
  expect session.advance(0.02) == [:took_off(:mother)]
}

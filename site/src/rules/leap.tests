fn still_bough() -> Bough { Bough(:near, Vector {}, 2.5, 0.0) }

test "a swing starts from hanging, and goes back before it goes forward" (gibbon: Gibbon) {
  expect swing_after(gibbon, 0).angle == 0.0 and swing_after(gibbon, 0).speed == 0.0
  expect swing_after(gibbon, 30).angle < 0.0
}

test "holding on never swings a gibbon over the top" (gibbon: Gibbon, ticks: u32) {
  expect swing_after(gibbon, ticks).angle.abs() <= widest_angle
}

test "a gibbon leaves from the end of its arm, along its swing and a little upward" {
  flight = launch(:mother, Swing { angle: 0.0, speed: 300.0 }, still_bough())
  expect flight.position == Vector { x: 0.0, y: 78.0 }
  expect flight.velocity == Vector { x: 300.0, y: -120.0 }
}

test "a bough that's swinging toward the gap throws a gibbon farther" {
  var bough = still_bough()
  bough.kick(-100.0)
  expect launch(:mother, Swing { angle: 0.0, speed: 300.0 }, bough).velocity.x.is_near(346.0, 1e-9)
}

test "a flight is a parabola" {
  flight = Flight { position: Vector {}, velocity: Vector { x: 200.0, y: -310.0 } }
  expect (flight.after(60).position - Vector { x: 100.0, y: -77.5 }).length() < 1e-9
  expect (flight.after(120).position - Vector { x: 200.0, y: 0.0 }).length() < 1e-9
}

test "a gibbon catches only what its own arm reaches" {
  bough = Bough(:far, Vector { x: 200.0 }, 2.5, 0.0)
  flight = Flight { position: Vector { x: 140.0 }, velocity: Vector {} }
  expect flight.grip_on(:mother, bough) == 1.0
  expect flight.grip_on(:little_one, bough) is none
}

test "a gibbon that flies over the tip catches the bough farther in" {
  bough = Bough(:far, Vector { x: 200.0 }, 2.5, 0.0)
  flight = Flight { position: Vector { x: 330.0, y: -50.0 }, velocity: Vector {} }
  expect flight.grip_on(:little_one, bough) is some(along) and along < 0.95
}

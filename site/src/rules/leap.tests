fn still_bough() -> Bough { Bough(:near, Vector {}, 2.5, 0.0) }

const at_the_bottom = Swing { cycles: 0.5, effort: 1.0 }

fn held_for(gibbon: Gibbon, ticks: Int) -> Swing {
  var swing = Swing {}
  for _ in 0..ticks {
    swing = swing.next(gibbon, Rhythm { width: 0.0, period: 2.5, cycles: 0.0 })
  }

  swing
}

test "a swing starts from hanging, and goes back before it goes forward" (gibbon: Gibbon) {
  expect held_for(gibbon, 0).angle() == 0.0
  expect held_for(gibbon, 30).angle() < 0.0
}

test "holding on keeps a gibbon swinging, but never over the top" (gibbon: Gibbon, ticks: u16) {
  swing = held_for(gibbon, 100 + Int(ticks))
  expect swing.effort == 1.0 and swing.angle().abs() <= widest_angle
}

test "only Little One falls into step with a swinging bough" (gibbon: Gibbon, start: u8) {
  var swing = Swing { cycles: F64(start) / 256.0 }
  for tick in 0..1200 {
    swing = swing.next(gibbon, Rhythm { width: 50.0, period: 2.5, cycles: seconds(tick) / 2.5 })
  }

  if gibbon == :little_one {
    expect swing.cycles.floor_mod(1.0).is_near(0.87, 0.01)
  } else {
    expect swing.cycles.is_near(F64(start) / 256.0 + 10.0 / gibbon.period, 1e-9)
  }
}

test "a gibbon leaves from the end of its arm, along its swing and a little upward" {
  flight = launch(:mother, at_the_bottom, still_bough())
  expect (flight.position - Vector { x: 0.0, y: 78.0 }).length() < 1e-9
  expect (flight.velocity - Vector { x: 420.0, y: -168.0 }).length() < 1e-9
}

test "a bough that's swinging toward the gap throws a gibbon farther" {
  var bough = still_bough()
  bough.kick(-100.0)
  expect launch(:little_one, at_the_bottom, bough).velocity.x.is_near(320.0 + 96.0, 1e-9)
}

test "a flight is a parabola" {
  flight = Flight { position: Vector {}, velocity: Vector { x: 200.0, y: -310.0 } }
  expect (flight.after(60).position - Vector { x: 100.0, y: -77.5 }).length() < 1e-9
  expect (flight.after(120).position - Vector { x: 200.0, y: 0.0 }).length() < 1e-9
}

test "a gibbon catches only what its own arm reaches" {
  bough = Bough(:far, Vector { x: 200.0 }, 2.5, 0.0)
  flight = Flight { position: Vector { x: 140.0 }, velocity: Vector {} }
  expect flight.grip_on(:mother, bough) == 1.0
  expect flight.grip_on(:little_one, bough) is none
}

test "a gibbon that flies over the tip catches the bough farther in" {
  bough = Bough(:far, Vector { x: 200.0 }, 2.5, 0.0)
  flight = Flight { position: Vector { x: 330.0, y: -50.0 }, velocity: Vector {} }
  expect flight.grip_on(:little_one, bough) is some(along) and along < 0.95
}

test "a swinging gibbon tugs by at most half its weight, and by nothing over a whole swing" {
  gibbon = each(Gibbon.all)
  tugs = List.filled_by(100, i => Swing { cycles: F64(i) / 100.0, effort: 1.0 }.tug(gibbon))
  expect tugs.all(tug => tug.abs() <= F64(gibbon.weight) / 2.0) and tugs.sum().is_near(0.0, 1e-9)
  expect at_the_bottom.tug(gibbon).is_near(F64(gibbon.weight) / 2.0, 1e-9)
  expect Swing {}.tug(gibbon) == 0.0
}

test "a gibbon catches whenever the outer bough is well within its reach" {
  gibbon = each(Gibbon.all)
  bough = Bough(:far, Vector { x: 200.0 }, 2.5, each(-100.0, 0.0, 100.0))
  for x in -50..650 by 10 {
    for y in -250..250 by 10 {
      position = Vector { x: F64(x), y: F64(y) }
      distances = List.filled_by(25, i => (bough.point(0.76 + F64(i) / 100.0) - position).length())
      if distances.any(distance => distance < gibbon.reach() - 4.0) {
        expect Flight { position, velocity: Vector {} }.grip_on(gibbon, bough) is not none
      }
    }
  }
}

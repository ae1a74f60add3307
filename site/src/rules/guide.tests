import ./crossing { Family }
import ./families { Species }

data Fumble { wait: u8, hold: u8 }

test "a release catches exactly when the guide said that it would" (
  species: Species,
  fumbles: List<Fumble>,
) {
  var crossing = Crossing(species.family()), guide = Guide(), was_open = false
  for fumble in fumbles[..min(fumbles.size, 8)] {
    for tick in 0..Int(fumble.wait) + Int(fumble.hold) + 60 {
      is_open = guide.is_open(crossing.now())
      match crossing.tick(tick > Int(fumble.wait)) {
        some(:took_off(_)) => was_open = is_open
        some(:caught(_, _)) => expect was_open
        some(:missed(_)) => expect not was_open
        else => {}
      }

      guide.follow(crossing)
    }
  }
}

fn guide_after(take crossing: Crossing, ticks: Int) -> Guide {
  var guide = Guide()
  for _ in 0..ticks {
    _ = crossing.tick(true)
    guide.follow(crossing)
  }

  guide
}

test "an opening shows on the backswing, stays whole while it passes, and then goes" {
  lar = Crossing(Species.lar.family())
  early = guide_after(lar, 60).openings
  expect early.size > 20 and early[0].release > 110
  expect guide_after(lar, 135).openings == early
  expect guide_after(lar, 170).openings.is_empty()
}

test "Father can lend enough from still boughs, but Sister can't" {
  family = Species.hoolock.family()
  father = guide_after(Crossing(Family { ..family, members: [:father, :little_one] }), 90)
  sister = guide_after(Crossing(Family { ..family, members: [:sister, :little_one] }), 90)
  expect father.openings.any(opening => opening.lends_enough)
  expect not sister.openings.is_empty() and sister.openings.all(opening => not opening.lends_enough)
}

test "a blade never covers a release that would miss" {
  openings = [(10, true), (11, true), (12, false), (13, false), (16, false), (17, false)].map(
    ((release, lends_enough)) => Opening { release, angle: F64(release), lends_enough }
  )

  expect Guide { openings }.blades() == [
    Blade { from: 10.0, to: 12.0, lends_enough: true },
    Blade { from: 12.0, to: 13.0, lends_enough: false },
    Blade { from: 16.0, to: 17.0, lends_enough: false },
  ]
}

import ./chances { chances_within }
import ./crossing { Family }
import ./families { FamilyId }
import ./plays {
  Fumble, Named, Wild, after_catches, at_little_ones_turn, either, holding_after, lenders_in,
  replay, with_little_one_last,
}

test "a release catches exactly when the guide said that it would" (
  named: Named,
  wild: Wild,
  fumbles: List<Fumble>,
) {
  var crossing = Crossing(either(named, wild)), guide = Guide(), was_open = false
  for fumble in fumbles[..min(fumbles.size, 8)] {
    for tick in 0..Int(fumble.wait) + Int(fumble.hold) + 60 {
      is_open = guide.is_open(crossing.now())
      match crossing.tick(tick > Int(fumble.wait)) {
        some(:took_off(_)) => was_open = is_open
        some(:caught(_, _)) => expect was_open
        some(:missed(_)) => expect not was_open
        else => {}
      }

      guide.follow(crossing)
    }
  }
}

fn guide_after(take crossing: Crossing, ticks: Int) -> Guide {
  var guide = Guide()
  for _ in 0..ticks {
    _ = crossing.tick(true)
    guide.follow(crossing)
  }

  guide
}

test "an opening shows on the backswing, stays whole while it passes, and then goes" {
  lar = Crossing(FamilyId.lar.family())
  early = guide_after(lar, 60).openings
  expect early.size > 20 and early[0].release > 110
  expect guide_after(lar, 135).openings == early
  expect guide_after(lar, 170).openings.is_empty()
}

test "Father can lend enough from still boughs, but Sister can't" {
  family = FamilyId.hoolock.family()
  father = guide_after(Crossing(Family { ..family, members: [:father, :little_one] }), 90)
  sister = guide_after(Crossing(Family { ..family, members: [:sister, :little_one] }), 90)
  expect father.openings.any(opening => opening.lends_enough)
  expect not sister.openings.is_empty() and sister.openings.all(opening => not opening.lends_enough)
}

test "a blade never covers a release that would miss" {
  openings = [(10, true), (11, true), (12, false), (13, false), (16, false), (17, false)].map(
    ((release, lends_enough)) => Opening { release, angle: F64(release), lends_enough }
  )

  expect Guide { openings }.blades() == [
    Blade { from: 10.0, to: 12.0, lends_enough: true },
    Blade { from: 12.0, to: 13.0, lends_enough: false },
    Blade { from: 16.0, to: 17.0, lends_enough: false },
  ]
}

// The crossing at the landing, if the player holds until `release`.
fn landing(take crossing: Crossing, release: Int) -> Crossing {
  while crossing.tick(crossing.now() + 1 != release) is not some(:caught(_, _)) {}
  crossing
}

// Every opening that the guide shows in the next `ticks` of holding.
fn openings_shown(take crossing: Crossing, ticks: Int) -> List<Opening> {
  var guide = Guide(), shown = List<Opening>()
  for _ in 0..ticks {
    _ = crossing.tick(true)
    guide.follow(crossing)
    shown.extend(guide.openings.filter(opening => opening.release == crossing.now() + 1))
  }

  shown
}

test "after a gold leap just ahead of it, Little One gets a twelfth of a second within five" (
  named: Named,
  wild: Wild,
  seed: u32,
) {
  set_time_limit(120s)
  family = either(named, wild)
  crossing = after_catches(family, lenders_in(family) - 1, seed)
  for opening in openings_shown(copy crossing, 500) {
    if not opening.lends_enough { continue }
    landed = landing(copy crossing, opening.release)
    expect landed.troop.line == family.members[lenders_in(family)..]
    expect chances_within(copy landed, 640)
      .any(chance => chance.size() >= 10 and chance.first <= landed.now() + 600)
  }
}

test "a leap that leaves plenty of swing isn't gold if the boughs are out of step" {
  crossing = holding_after(:pileated, [141, 562, 1089], 1300)
  landed = landing(copy crossing, 1372)
  expect landed.swing().is_near(98.0, 0.5) and chances_within(landed, 840).is_empty()
  expect openings_shown(crossing, 100)
    .any(opening => opening.release == 1372 and not opening.lends_enough)
}

test "each family's own releases are gold from the last lender on" {
  checked = each(FamilyId.all).checked()
  var crossing = Crossing(checked.family)
  for release in checked.releases[lenders_in(checked.family) - 1..] {
    replay(edit crossing, checked.releases, release - 20)
    shown = openings_shown(copy crossing, 20)
    expect shown.any(opening => opening.release == release and opening.lends_enough)
  }
}

// The fan's blade that the gibbon is seen to be in, if any.
fn blade_under(crossing: Crossing, guide: Guide) -> Blade? {
  :swinging(_, swing) = crossing.turn else return none
  guide.blades().first_where(it => min(it.from, it.to) <= swing.angle() <= max(it.from, it.to))
}

test "a gibbon that's swinging backward isn't shown inside the fan" {
  // On Father's swing, Mother can let go even before the bottom of her own.
  start = holding_after(:hoolock, [142], 250)
  backward = holding_after(:hoolock, [142], 305)
  expect after_catch(copy backward) is none
  expect blade_under(backward, guide_after(start, 55)) is none
  expect guide_after(start, 100).blades()[0].from < 0.0
}

test "a release catches exactly when the gibbon is seen inside the fan" (
  named: Named,
  wild: Wild,
  leaps: u8,
  seed: u32,
) {
  set_time_limit(120s)
  family = either(named, wild)
  var crossing = after_catches(family, Int(leaps) % family.members.size, seed), guide = Guide()
  for _ in 0..700 {
    had_fan = not guide.blades().is_empty()
    _ = crossing.tick(true)
    guide.follow(crossing)
    expect (blade_under(crossing, guide) is none) == (after_catch(copy crossing) is none)

    // Nor does the fan flicker. Once it shows, it stays until its openings have gone by.
    if had_fan {
      expect guide.blades().is_empty() == guide.openings.is_empty()
    }
  }
}

// Whether letting go now ends in a catch, by the very ticks that the page plays.
fn is_caught_if_let_go(take crossing: Crossing) -> Bool {
  if crossing.tick(false) is not some(:took_off(_)) { return false }
  across = crossing.troop.across.size
  while crossing.turn is :flying(_, _) { _ = crossing.tick(false) }
  crossing.troop.across.size > across
}

test "the fan is still exact as help sets out, climbs and gets back" (
  named: Named,
  wild: Wild,
  seed: u32,
) {
  set_time_limit(120s)
  family = with_little_one_last(either(named, wild))
  var crossing = at_little_ones_turn(family, seed), guide = Guide(), ticks_with_help = 0
  while ticks_with_help < 1000 {
    _ = crossing.tick(true)
    guide.follow(crossing)
    expect (blade_under(crossing, guide) is not none) == is_caught_if_let_go(copy crossing)
    if crossing.is_swing_spent { ticks_with_help += 1 }
  }

  expect crossing.troop.line.size == 2
}

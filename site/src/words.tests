import ./rules/chances { chances_within }
import ./rules/crossing { Family }
import ./rules/families { FamilyId }
import ./rules/guide { Guide }
import ./rules/plays {
  Fumble, Named, Wild, at_little_ones_turn, either, holding_after, with_little_one_last,
}

// Holds or doesn't for `ticks`, and returns each new thing that's said meanwhile.
fn Crossing.said(edit self, ticks: Int, is_held: Bool, is_guided: Bool = false) -> List<Text> {
  var lines = List<Text>(), outlook = Outlook.not_asked
  for _ in 0..ticks {
    _ = @tick(is_held)
    outlook.follow(self)
    line = advice(self, outlook, is_guided: is_guided)
    if lines.last() != line { lines.push(line) }
  }

  lines
}

test "the advice follows a family whose swing is left to die" {
  var crossing = Crossing(FamilyId.lar.family())
  expect advice(crossing, :not_asked) == "Hold anywhere, or Space, to swing Mother."
  expect crossing.said(132, true) == ["Let go on the way up."]
  expect crossing.said(4000, false) == [
    "Mother flies…",
    "Hold for Little One, while the boughs still swing!",
    "There's no good chance on this swing. Mother is coming to lend another.",
    "Hold to swing Mother.",
  ]
}

test "the advice names the helper from the landing on, if that leaves no chance" {
  var crossing = holding_after(:hainan, [144, 408, 954, 1412, 1713], 1713)
  expect crossing.said(700, false) == [
    "Sister flies…",
    "There's no good chance on this swing. Father is coming to lend another.",
    "Hold to swing Father.",
  ]
}

test "a leap that leaves less than the mark is said to leave too little" {
  var crossing = holding_after(:lar, [156], 156)
  expect crossing.said(400, false)
    == ["Mother flies…", "There's too little swing. Mother is coming to lend some."]
}

test "the advice follows a miss" {
  var crossing = Crossing(FamilyId.agile.family())
  _ = crossing.said(40, true)
  expect crossing.said(800, false)
    == ["Father flies…", "Father is climbing back. Hold to swing Mother.", "Hold to swing Mother."]
}

test "one who holds Little One for too long is told to let go" {
  var crossing = Crossing(FamilyId.lar.family())
  _ = crossing.said(132, true)
  _ = crossing.said(1, false)
  expect crossing.said(6000, true).last()
    == "There's too little swing. Let go, so that Mother can lend some."
}

test "one who holds Little One is told to keep holding only while a chance is coming" {
  var in_step = holding_after(:pileated, FamilyId.pileated.checked().releases[..4], 1320)
  expect in_step.said(100, true, is_guided: true)[0]
    == "Keep holding until the gold fan appears, and let go in it."

  // This leap leaves a swing of 98 against a mark of 54, but the boughs are out of step.
  var out_of_step = holding_after(:pileated, [141, 562, 1089, 1372], 1372)
  expect out_of_step.said(1200, true, is_guided: true) == [
    "Brother flies…",
    "There's no good chance on this swing. Father is coming to lend another.",
    "There's no good chance on this swing. Let go, so that Father can lend another.",
  ]
}

test "nobody is told to throw Little One away just before a chance" {
  // Mother has gone back, and her weight will rock the bough as she climbs onto it at tick 2067.
  var crossing = holding_after(:lar, [130], 2050)
  expect crossing.is_little_one_stuck()
  expect crossing.said(141, true, is_guided: true)
    == ["Keep holding until the gold fan appears, and let go in it."]

  _ = crossing.said(200, false)
  expect crossing.troop.across == [:little_one]
}

fn is_giving_up(line: Str) -> Bool {
  line.starts_with("There's too little swing.") or line.starts_with("There's no good chance")
}

fn expect_true_advice_while_held(family: Family, seed: u32) {
  start = at_little_ones_turn(family, seed)
  var crossing = copy start, outlook = Outlook.not_asked
  while not crossing.is_swing_spent or crossing.turn is not :swinging(_, _) {
    _ = crossing.tick(true)
    outlook.follow(crossing)
  }

  // With others behind it, Little One may have stepped aside before it could be held.
  if family.members.last() != :little_one and not crossing.is_little_one_next() { return }

  // A chance may be under way as the swing is spent. In 35 seconds more, the swing has died.
  chances = chances_within(copy start, crossing.now() - start.now() + 4200)
    .filter(chance => chance.size() >= 4)

  for _ in 0..1200 {
    is_coming = chances.any(chance => chance.last > crossing.now())
    line = advice(crossing, outlook, is_guided: true)
    expect if is_coming { line.starts_with("Keep holding") } else { is_giving_up(line) }
    _ = crossing.tick(true)
    outlook.follow(crossing)
  }
}

test "one who holds Little One is told to give up only if no chance is left" (
  named: Named,
  wild: Wild,
  seed: u32,
) {
  set_time_limit(120s)
  family = each(named.family(), wild.family(), with_little_one_last(wild.family()))
  expect_true_advice_while_held(family, seed)
}

test "nobody is told to give up on a chance that's under way, or up to 19 s after help sets out" {
  (wild, seed) = each((FamilyId.wild_40, 12), (:wild_40, 226), (:wild_18, 197), (:wild_55, 129))
  expect_true_advice_while_held(wild.family(), u32(seed))
}

// The next one besides Little One to be first in line, if the player does nothing more.
fn next_lender(take crossing: Crossing) -> Gibbon {
  loop {
    if crossing.troop.line.first() is some(gibbon) and gibbon != :little_one { return gibbon }
    _ = crossing.tick(false)
  }
}

test "the advice names the one who does come, and never blames a swing that's over the mark" (
  named: Named,
  wild: Wild,
  seed: u32,
  fumbles: [Fumble; 6],
) {
  set_time_limit(120s)
  family = either(named, wild)
  var crossing = at_little_ones_turn(family, seed), outlook = Outlook.not_asked, last_line = ""
  for fumble in fumbles {
    wait = Int(fumble.wait) * 4
    for tick in 0..wait + Int(fumble.hold) * 3 {
      _ = crossing.tick(tick >= wait)
      outlook.follow(crossing)
      line = advice(crossing, outlook, is_guided: true)
      if line.contains("too little swing") { expect crossing.swing() < crossing.mark }
      if is_giving_up(line) and line != last_line {
        expect line.contains(next_lender(copy crossing).title)
      }

      last_line = line
    }
  }
}

test "the advice doesn't flicker as a spent swing wavers about the mark" {
  var crossing = holding_after(:lar, [132], 132)
  expect crossing.said(2100, false)[2..] == [
    "There's no good chance on this swing. Mother is coming to lend another.",
    "Hold to swing Mother.",
  ]
}

test "once Little One is over, the fan is all gold, and nothing speaks of lending" {
  expect gauge_label(holding_after(:agile, [60, 359, 576], 638))
    == "Lend Little One at least this much swing"

  var crossing = holding_after(:agile, [60, 359, 576], 639)
  expect crossing.troop.across == [:mother, :little_one]
  expect gauge_label(crossing) == "Little One no longer needs the swing"
  expect crossing.said(854 - 639, true, is_guided: true)
    == ["Hold to swing Father.", "Let go in the fan."]

  var replay = holding_after(:agile, [60, 359, 576], 639), guide = Guide()
  while replay.now() < 830 {
    _ = replay.tick(true)
    guide.follow(replay)
  }

  expect guide.openings.map(opening => opening.release) == List.filled_by(37, i => 837 + i)
  expect guide.openings.all(opening => opening.lends_enough)
  expect crossing.said(200, false) == ["Father flies…", "Everyone is over."]
  expect summary(crossing) == "3 gibbons over in 4 leaps"
}

test "the summary counts a miss as a leap" {
  var crossing = Crossing(Family { ..FamilyId.lar.family(), members: [:father, :mother] })
  for hold in [40, 135, 140] {
    _ = crossing.said(hold, true)
    _ = crossing.said(12_000, false)
  }

  expect crossing.is_finished() and summary(crossing) == "2 gibbons over in 3 leaps"
}

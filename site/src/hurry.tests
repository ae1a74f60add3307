// Hurrying a climb, tick by tick. tools.tests has the button and the key.
import ./rules/crossing { Crossing, Event }
import ./rules/families { FamilyId }
import ./rules/plays { Named, Wild }
import ./rules/time { tick_seconds }
import ./session { Session }

// Plays on to the tick `until`, holding up to the last of `releases` but for each of them, and not
// after it. Returns what happened at which tick.
fn Session.play(edit self, releases: [Int], until: Int) -> List<(Int, Event)> {
  var events = List<(Int, Event)>()
  while @crossing.now() < until {
    next = @crossing.now() + 1
    if releases.has(next) { @let_go() } else if releases.any(it => it > next) { @hold() }
    while @crossing.now() < next {
      for event in @advance(tick_seconds / 10.0) { events.push((next, event)) }
    }
  }

  events
}

// The session at the tick `until`, for a player who does nothing more after `releases`.
fn idle_after(id: FamilyId, releases: [Int], until: Int) -> Session {
  var session = Session(id)
  _ = session.play(releases, until)
  session
}

// The player's own seconds until `count` have got back in line.
fn Session.seconds_until_back(edit self, count: Int = 1) -> F64 {
  var frames = 0, back = 0
  while back < count {
    back += @advance(0.01).count(event => event is :rejoined(_))
    frames += 1
  }

  F64(frames) * 0.01
}

test "a press with nobody climbing isn't remembered, and Mother is back when she always was" {
  var session = Session(:lar)
  expect not session.can_hurry()
  session.hurry()
  expect session == Session(:lar)
  expect session.play([42], 141) == [(42, :took_off(:mother)), (141, :missed(:mother))]
  var timed = copy session
  expect timed.seconds_until_back().is_near(4.0, 0.02)
  expect session.play([], 621) == [(621, :rejoined(:mother))]
}

test "in every family, one who missed is seen to climb, and is back within a second" {
  (frames_a_second, is_guided) = each((10, true), (60, false))
  var session = idle_after(each(FamilyId.all), [42], 42)
  while session.crossing.troop.climbers.is_empty() {
    expect not session.can_hurry()
    _ = session.advance(tick_seconds)
  }

  var waited = copy session, climbing_frames = 0
  session.hurry()
  for _ in 0..frames_a_second * 8 / 10 {
    _ = session.advance(1.0 / F64(frames_a_second), is_guided: is_guided)
    if session.cast.actors[0].act == :climbs { climbing_frames += 1 }
  }

  expect session.crossing.troop.climbers.is_empty() and not session.can_hurry()
  expect climbing_frames >= frames_a_second * 3 / 10
  _ = waited.play([], session.crossing.now())
  expect (session.crossing, session.cast, session.study)
    == (waited.crossing, waited.cast, waited.study)
}

test "a helper who has gone back can be hurried" {
  var session = idle_after(:lar, [136], 1279)
  expect not session.can_hurry()
  expect session.play([], 1280) == [(1280, :went_back(:mother))]
  session.hurry()
  expect session.seconds_until_back() < 0.7 and session.crossing.leaps == 1
}

test "a press while Mother swings does nothing, and Father is back when he always was" {
  var session = Session(:agile)
  expect session.play([60], 153).last() == (153, :missed(:father))
  session.hold()
  _ = session.play([], 240)
  expect session.crossing.turn is :swinging(_, _) and not session.can_hurry()
  session.hurry()
  var timed = copy session
  expect timed.seconds_until_back().is_near(F64(633 - 240) / 120.0, 0.02)
  expect session.play([], 633) == [(633, :rejoined(:father))]
}

test "taking hold ends a hurry within the frame, so that a tap is still no leap" {
  var session = idle_after(:agile, [60], 230)
  session.hurry()
  _ = session.advance(0.1)
  start = session.crossing.now()
  session.hold()
  _ = session.advance(0.1)
  expect session.crossing.turn is :swinging(_, _) and 12 <= session.crossing.now() - start <= 13
  session.let_go()

  // Nor does the hurry come back once she's let go.
  left = F64(633 - session.crossing.now()) / 120.0
  expect session.seconds_until_back().is_near(left, 0.02) and session.crossing.leaps == 1
}

test "one press is for both of two climbers, and a second adds nothing" {
  var session = idle_after(:agile, [60, 270], 420)
  expect session.crossing.troop.climbers.map(climber => climber.gibbon) == [:father, :mother]
  session.hurry()
  _ = session.advance(0.1)
  var pressed_again = copy session
  pressed_again.hurry()
  expect pressed_again == session and session.seconds_until_back(count: 2) < 0.6
}

test "Little One can be hurried, and a helper who sets out at the next tick takes its time" {
  var session = idle_after(:lar, [136, 1100], 1187)
  var waited = copy session
  expect waited.play([], 1668) == [(1667, :rejoined(:little_one)), (1668, :went_back(:mother))]
  session.hurry()
  expect session.seconds_until_back() < 0.8
  expect session.seconds_until_back().is_near(4.0, 0.02)
}

test "a helper who sets out during a hurry needs a press of its own" {
  is_pressed = each(true, false)
  var session = idle_after(:lar, [136, 900], 1033)
  session.hurry()
  expect session.play([], 1400) == [(1400, :went_back(:mother))]
  if is_pressed { session.hurry() }
  expect session.play([], 1513) == [(1513, :rejoined(:little_one))]

  // Mother is due at 1880.
  expect session.seconds_until_back().is_near(if is_pressed { 0.51 } else { 3.06 }, 0.02)
}

test "a pause holds a hurry up, and a press during one does nothing" {
  is_hurried = each(true, false)
  var session = idle_after(:wild_26, [151, 405, 885, 1100], 1202)
  if is_hurried { session.hurry() }
  session.interrupt()
  expect not session.can_hurry()
  session.hurry()
  expect session.advance(1.0).is_empty() and session.crossing.now() == 1202

  // The line is empty, so this takes hold of nobody.
  session.hold()
  expect session.seconds_until_back().is_near(if is_hurried { 0.67 } else { 4.0 }, 0.02)
}

data Move { frames: u8, is_held: Bool, presses_hurry: Bool }

// The model is a crossing that's given the same holds at the same ticks, and knows of no hurry.
test "hurrying changes only how soon the ticks come, and only for the climbs that it's for" (
  named: Named,
  wild: Wild,
  moves: [Move; 24],
) {
  set_time_limit(120s)
  id = each(named, wild)
  var session = idle_after(id, [42], 42), crossing = copy session.crossing
  var climbs_to_hurry = 0
  for move in moves {
    if move.is_held { session.hold() } else { session.let_go() }
    is_busy = crossing.turn is (:swinging(_, _) | :flying(_, _))
    expect session.can_hurry() == (not is_busy and not crossing.troop.climbers.is_empty())
    if move.presses_hurry {
      session.hurry()
      if not is_busy { climbs_to_hurry = crossing.troop.climbers.size }
    }

    for _ in 0..1 + Int(move.frames) % 30 {
      _ = session.advance(0.05)
      var usual_ticks = 0, hurried_ticks = 0
      while crossing.now() < session.crossing.now() {
        if climbs_to_hurry > 0 { hurried_ticks += 1 } else { usual_ticks += 1 }
        event = crossing.tick(move.is_held)
        if event is some(:rejoined(_)) and climbs_to_hurry > 0 { climbs_to_hurry -= 1 }
        if crossing.turn is :swinging(_, _) { climbs_to_hurry = 0 }
      }

      // A frame is worth six ticks, or three and a half while Little One flies, give or take one.
      expect 2.5 <= F64(usual_ticks) + F64(hurried_ticks) / 6.0 <= 7.0
      expect session.crossing == crossing
    }
  }
}

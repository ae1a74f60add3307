import ./rules/plays { Fumble, Named, Wild, run, run_until }
import ./words { advice }

test "a crossing goes the same way at any frame rate" {
  frames_a_second = each(20, 60, 144)
  var session = Session(:lar)
  session.hold()
  for _ in 0..frames_a_second * 3 { _ = session.advance(1.0 / F64(frames_a_second)) }

  var crossing = Crossing(FamilyId.lar.family())
  _ = run_until(edit crossing, session.crossing.now(), is_held: true)
  expect 359 <= crossing.now() <= 360 and session.crossing == crossing
}

test "a release isn't lost if the player presses again before the next frame" {
  var session = Session(:lar)
  session.hold()
  _ = session.advance(1.1)
  session.let_go()
  session.hold()
  expect session.advance(0.02) == [:took_off(:mother)]
}

// A hold that lasts some frames, and is then let go or cut short.
data Gesture { wait: u8, hold: u8, is_brief: Bool, is_interrupted: Bool }

// No whole number of these is just a fifth of a second.
const frame_seconds = 0.03

fn Session.run_frames(edit self, count: Int) {
  for _ in 0..count { _ = @advance(frame_seconds, is_guided: true) }
}

test "a gibbon leaps just when it's let go on purpose, however the holds are interrupted" (
  named: Named,
  wild: Wild,
  gestures: List<Gesture>,
) {
  set_time_limit(120s)
  var session = Session(each(named, wild))
  for gesture in gestures[..min(gestures.size, 12)] {
    leaps = session.crossing.leaps
    frames = Int(gesture.hold) % if gesture.is_brief { 8 } else { 50 }
    session.hold()
    session.run_frames(frames)

    now = session.crossing.now()
    is_ready = session.crossing.turn is :swinging(since, _) and now + 1 - since >= 24
    is_meant = F64(frames) * frame_seconds > 0.2 or session.guide.is_open(now)
    if gesture.is_interrupted { session.interrupt() } else { session.let_go() }
    session.run_frames(2 + Int(gesture.wait) % 60)
    expect (session.crossing.leaps > leaps)
      == (is_ready and is_meant and not gesture.is_interrupted)
  }
}

// The seconds of the player's own time for which the first opening stays open.
fn opening_seconds(take session: Session, is_guided: Bool) -> F64 {
  session.hold()
  var seconds = 0.0
  while seconds == 0.0 or session.guide.is_open(session.crossing.now()) {
    _ = session.advance(0.005, is_guided: is_guided)
    if session.guide.is_open(session.crossing.now()) { seconds += 0.005 }
  }

  seconds
}

test "with the guide, Little One's opening lasts a quarter of a second" {
  var session = Session(:lar)
  session.hold()
  _ = session.advance(1.1)
  session.let_go()
  _ = session.advance(1.0)
  expect opening_seconds(session, true) > 0.25
  expect opening_seconds(session, false) < 0.15
}

test "a demonstration takes its family across without a miss, whatever the player does" {
  id = each(FamilyId.all)
  var session = Session(id, is_demo: true)
  for frame in 0..1800 {
    if frame % 50 == 0 { session.let_go() } else { session.hold() }
    _ = session.advance(1.0 / 60.0, is_guided: true)
  }

  expect session.crossing.is_finished() and session.crossing.leaps == id.family().members.size
}

test "the boughs on the page move by the rules alone, however long a crossing takes" {
  id = each(FamilyId.all)
  var session = Session(id), crossing = Crossing(id.family())
  for frame in 0..900 {
    // A leap every three seconds catches now and then, and misses otherwise.
    is_held = frame % 30 < 12
    if is_held { session.hold() } else { session.let_go() }
    _ = session.advance(0.1, is_guided: true)
    _ = run_until(edit crossing, session.crossing.now(), is_held: is_held)
    expect session.crossing == crossing
  }
}

fn Session.run(edit self, ticks: Int) {
  for _ in 0..ticks { _ = @tick() }
}

// Whether one who reads the page lets go now: at gold, or when the advice says to. A light gibbon
// may have no gold from still boughs, so after five seconds the white will do.
fn Session.is_told_to_let_go(self) -> Bool {
  :swinging(since, _) = @crossing.turn else return false
  now = @crossing.now()
  @guide.openings.any(opening => opening.release == now + 1 and opening.lends_enough)
    or (now - since > 600 and @guide.is_open(now))
    or advice(@crossing, @outlook, is_guided: true).contains("Let go, so that")
}

test "after any mistakes, one who only follows the fan and the advice gets the family over" (
  named: Named,
  wild: Wild,
  fumbles: List<Fumble>,
) {
  set_time_limit(120s)
  var session = Session(each(named, wild))
  for fumble in fumbles[..min(fumbles.size, 8)] {
    session.run(Int(fumble.wait) * 3)
    session.hold()
    session.run(Int(fumble.hold) + 60)
    session.let_go()
  }

  for _ in 0..300 * 120 {
    if session.crossing.is_finished() { break }
    if session.is_told_to_let_go() { session.let_go() } else { session.hold() }
    session.run(1)
  }

  expect session.crossing.is_finished()
}

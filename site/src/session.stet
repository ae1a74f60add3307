// One go at one family: the crossing, and all that follows it tick by tick.
import ./art/air { Air }
import ./art/cast { Cast }
import ./art/study { Study }
import ./rules/checked
import ./rules/crossing { Crossing, Event, shortest_hold }
import ./rules/families { FamilyId }
import ./rules/guide { Guide }
import ./rules/outcome { ticked }
import ./rules/outlook { Outlook }
import ./rules/time { tick_seconds }
import ./rules/troop { Climber }

const tap_seconds = F64(shortest_hold) * tick_seconds

// A whole climb then takes two thirds of a second, which leaves room for slow frames.
const hurried_pace = 6.0

pub type Session {
  pub readonly id: FamilyId,
  // In a demonstration, the family's checked releases take the player's place.
  pub readonly is_demo: Bool,
  pub readonly crossing: Crossing,
  pub readonly cast: Cast,
  pub readonly air: Air = Air(),
  pub readonly guide: Guide = Guide(),
  pub readonly outlook: Outlook = :not_asked,
  pub readonly study: Study = Study(),
  pub readonly ticks_since_finish: Int = 0,
  pub readonly is_paused: Bool = false,
  // How fast the forest's time runs, where 1 is as fast as the player's.
  pace: F64 = 1.0,
  // Time that has passed, but doesn't yet make a whole tick.
  spare_seconds: F64 = 0.0,
  is_held: Bool = false,
  // A release is kept until a tick has seen it, even if the next press comes first.
  has_let_go: Bool = false,
  // After a pause in mid-swing, how much longer the new hold counts as a tap. The crossing can't
  // tell, since to it the old hold never ended.
  tap_seconds_left: F64 = 0.0,
  // During a hurry, the climb that it ends with.
  hurried: Climber? = none,
}
  // No hurry outlasts its climb, or goes on while a gibbon is swinging or in the air.
  claim if @hurried is some(climber) {
    @crossing.troop.climbers.has(climber)
      and @crossing.turn is not (:swinging(_, _) | :flying(_, _))
  }

pub fn Session.new(id: FamilyId, is_demo: Bool = false) -> Session {
  crossing = Crossing(id.family())
  Session { id, is_demo, cast: Cast(crossing), crossing }
}

pub fn Session.hold(edit self) {
  @is_held = true
  @is_paused = false
}

// A tap on a paused swing may only be the click that brings the window back, so the pause goes on.
// Inside the fan, it's taken as a leap.
pub fn Session.let_go(edit self) {
  if @tap_seconds_left > 0.0 and not @guide.is_open(@crossing.now()) {
    @interrupt()
    return
  }

  @tap_seconds_left = 0.0
  @is_held = false
  @has_let_go = true
}

// A hold that's cut short wasn't the player's choice, so it mustn't drop a gibbon. The forest
// stands still until the next press, which also saves the swing that's in the boughs.
pub fn Session.interrupt(edit self) {
  is_under_way = @crossing.leaps > 0 or @is_held
  if not is_under_way or @crossing.is_finished() or @is_demo { return }
  @is_paused = true
  if @crossing.turn is :swinging(_, _) { @tap_seconds_left = tap_seconds }
}

pub fn Session.can_hurry(self) -> Bool {
  not @is_paused and not @crossing.troop.climbers.is_empty() and @crossing.is_turn_idle()
}

// The same ticks come sooner, so the rules never know of a hurry. Climbers come back in order, so
// waiting for the last of them covers them all.
pub fn Session.hurry(edit self) {
  // A press is no hold, release or tick, and it leaves a pause alone.
  claim identical(self, Session { ..old self, hurried: @hurried })
  claim if @is_paused or @crossing.turn is (:swinging(_, _) | :flying(_, _)) {
    identical(self, old self)
  } else {
    @hurried == @crossing.troop.climbers.last()
  }

  if @can_hurry() { @hurried = @crossing.troop.climbers.last() }
}

// Lets `seconds` pass, and returns what happened.
pub fn Session.advance(edit self, seconds: F64, is_guided: Bool = false) -> List<Event> {
  if @is_paused { return [] }
  @tap_seconds_left = max(@tap_seconds_left - seconds, 0.0)
  var events = List<Event>()
  @pace += (@wanted_pace(is_guided) - @pace) * min(seconds * 14.0, 1.0)
  @spare_seconds += seconds * @pace
  while @spare_seconds >= @next_tick_seconds() {
    @spare_seconds -= @next_tick_seconds()
    if @tick() is some(event) { events.push(event) }
  }

  events
}

// A hurry isn't eased in and out as `pace` is, and can end in the middle of a frame. Otherwise it
// would spill into a swing, and could make a leap of a tap.
fn Session.next_tick_seconds(self) -> F64 {
  if @hurried is none { tick_seconds } else { tick_seconds / hurried_pace }
}

// The guide slows time while there's an opening, most of all for Little One, whose are the
// briefest. Little One's flight is slowed too, since it's what everything has led up to.
fn Session.wanted_pace(self, is_guided: Bool) -> F64 {
  is_little_one = @crossing.troop.line.first() == :little_one
  if is_little_one and @crossing.turn is :flying(_, _) { return 0.6 }
  if not is_guided or not @guide.opens_within(@crossing.now(), 14) { return 1.0 }
  if is_little_one { 0.45 } else { 0.75 }
}

fn Session.tick(edit self) -> Event? {
  // Hurried or not, it's a tick of the rules, with the player's own hold.
  claim if not @is_demo {
    identical(@crossing, ticked(old @crossing, old @is_held and not old @has_let_go))
  }

  // No leap begins or ends in a hurried tick.
  claim if old @hurried is not none {
    @crossing.leaps == old @crossing.leaps
      and result is not some(:took_off(_) | :caught(_, _) | :missed(_))
  }

  // A hurry never starts by itself, or passes on to another climb.
  claim @hurried is none or @hurried == old @hurried

  is_held = if @is_demo {
    checked.is_held(@id.checked().releases, @crossing)
  } else {
    @is_held and not @has_let_go
  }

  event = @crossing.tick(is_held)
  @has_let_go = false
  if @hurried is some(climber)
      and not (@crossing.troop.climbers.has(climber) and @crossing.is_turn_idle()) {
    @hurried = none
  }

  if @crossing.is_finished() { @ticks_since_finish += 1 }
  @cast.follow(@crossing, event)
  @air.follow(@crossing, @cast, event)
  @guide.follow(@crossing)
  @outlook.follow(@crossing)
  @study.follow(@crossing, @cast, event)
  event
}

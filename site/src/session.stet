// One go at one family: the crossing, and all that follows it tick by tick.
import ./art/cast { Cast }
import ./rules/crossing { Crossing, Event }
import ./rules/families { Species }
import ./rules/time { tick_seconds }

pub type Session {
  pub readonly species: Species,
  pub readonly crossing: Crossing,
  pub readonly cast: Cast,
  // Time that has passed, but doesn't yet make a whole tick.
  spare_seconds: F64 = 0.0,
  is_held: Bool = false,
  // A release is kept until a tick has seen it, even if the next press comes first.
  has_let_go: Bool = false,
}

pub fn Session.new(species: Species) -> Session {
  crossing = Crossing(species.family())
  Session { species, cast: Cast(crossing), crossing }
}

pub fn Session.hold(edit self) { @is_held = true }

pub fn Session.let_go(edit self) {
  @is_held = false
  @has_let_go = true
}

// Lets `seconds` pass, and returns what happened.
pub fn Session.advance(edit self, seconds: F64) -> List<Event> {
  var events = List<Event>()
  @spare_seconds += seconds
  while @spare_seconds >= tick_seconds {
    @spare_seconds -= tick_seconds
    if @tick() is some(event) { events.push(event) }
  }

  events
}

fn Session.tick(edit self) -> Event? {
  event = @crossing.tick(@is_held and not @has_let_go)
  @has_let_go = false
  @cast.follow(@crossing, event)
  event
}

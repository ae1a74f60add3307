// One family's crossing, which moves on a tick at a time. All that the player does is hold or not.
import ./clearing { Clearing, Loads, Setting }
import ./forecast { Chance, chance_on_this_swing }
import ./gibbon { Gibbon, weight_of }
import ./leap { Flight, Swing, launch }
import ./time { ticks_per_second }
import ./troop { Climber, Troop }

// The ticks that it takes to walk out to the tip, and to climb back after a fall.
pub const stepping_ticks = 70
pub const climbing_ticks = 480

claim climbing_ticks <= 4 * ticks_per_second

// A hold that's shorter than this is a slip of the finger, and the gibbon hangs on.
pub const shortest_hold = 24

// A bough gets this share of a gibbon's speed for each kilogram. The gibbon's arm adds `wrench` to
// that speed, so that even a high, slow leap is felt.
const kick_share = 0.04
const wrench = 130.0

// `members` is the order that they line up in. `mark` is the line on the gauge. With less swing
// than that in the boughs, Little One stops hoping, and lets someone bigger go first.
pub data Family { members: List<Gibbon>, setting: Setting, mark: F64 }

// What the first in line is doing. Each `since` is a tick.
pub type Turn =
  | stepping_up(since: Int)
  | hanging
  | swinging(since: Int, swing: Swing)
  | flying(since: Int, launched: Flight)

pub type Event =
  | took_off(Gibbon)
  | caught(Gibbon, along: F64)
  | missed(Gibbon)
  | rejoined(Gibbon)
  | went_back(Gibbon)
  | stepped_aside

pub type Crossing {
  pub readonly clearing: Clearing,
  pub readonly troop: Troop,
  pub readonly turn: Turn = :hanging,
  pub readonly leaps: Int = 0,
  pub readonly mark: F64,
  // Once the swing has fallen under the mark, or has no chance left for Little One, it counts as
  // spent until the next leap. Otherwise Little One would change its mind at every gust, and
  // whenever someone climbed onto the bough.
  pub readonly is_swing_spent: Bool = true,
  // The chance that Little One is waiting for. A look ahead is slow, so this is kept until it has
  // gone by, or the player takes hold or leaps.
  pub readonly awaited: Chance? = none,
}

// The crossing starts at the tick `now`, which sets what the wind is doing.
pub fn Crossing.new(family: Family, now: Int = 0) -> Crossing {
  claim result.troop.family == family.members

  troop = Troop(family.members)
  Crossing {
    clearing: Clearing(family.setting, resting_loads(troop), now: now),
    troop,
    mark: family.mark,
  }
}

// The weight on each bough while nobody is swinging or flying.
pub fn resting_loads(troop: Troop) -> Loads {
  Loads { near: F64(weight_of(troop.line)), far: F64(weight_of(troop.across)) }
}

pub fn Crossing.now(self) -> Int { @clearing.now }
pub fn Crossing.is_finished(self) -> Bool { @troop.is_across() }
pub fn Crossing.swing(self) -> F64 { @clearing.swing(@loads()) }

// Whether nobody is swinging or in the air.
pub fn Crossing.is_turn_idle(self) -> Bool { @turn is (:stepping_up(_) | :hanging) }

pub fn Crossing.loads(self) -> Loads {
  resting = resting_loads(@troop)
  gibbon = @troop.line.first() else return resting
  extra = match @turn {
    :stepping_up(_) | :hanging => 0.0
    :swinging(_, swing) => swing.tug(gibbon)
    :flying(_, _) => -F64(gibbon.weight)
  }

  Loads { ..resting, near: resting.near + extra }
}

pub fn Crossing.tick(edit self, is_held: Bool) -> Event? {
  claim @troop.family == old @troop.family

  // A gibbon that misses starts to climb, and joins the end of the line when its time is up.
  claim if result is some(:missed(gibbon)) {
    old @troop.line == [gibbon] + @troop.line
      and @troop.climbers == old @troop.climbers + [Climber { gibbon, since: @now() }]
  }

  claim if result is some(:rejoined(gibbon)) {
    @troop.line == old @troop.line + [gibbon] and old @troop.climbers[0].gibbon == gibbon
  }

  claim if old @troop.climbers.first() is some(climber)
      and @now() - climber.since >= climbing_ticks {
    result is some(:rejoined(_) | :took_off(_) | :caught(_, _) | :missed(_))
  }

  event = @tick_patiently(is_held)
  @judge_swing()
  event
}

// A tick in which nobody gives up on a swing that's above the mark. A look ahead plays these, to
// find what waiting would bring.
pub fn Crossing.tick_patiently(edit self, is_held: Bool) -> Event? {
  @clearing.tick(@loads())
  event = @take_turn(is_held)
  if event is none { @regroup() } else { event }
}

// Once it's Little One's turn, a swing that has no chance left for it is spent.
fn Crossing.judge_swing(edit self) {
  if @is_swing_spent or @troop.line.first() != :little_one or @turn is :flying(_, _) { return }
  if @awaited is some(chance) and chance.last > @now() { return }
  @awaited = chance_on_this_swing(self)
  @is_swing_spent = @awaited is none
}

fn Crossing.take_turn(edit self, is_held: Bool) -> Event? {
  gibbon = try @troop.line.first()
  now = @now()
  match @turn {
    :stepping_up(since) => if now - since >= stepping_ticks { @turn = :hanging }
    :hanging => if is_held {
      @turn = :swinging(now, Swing {})
      @awaited = none
    }
    :swinging(since, swing) if is_held => {
      @turn = :swinging(since, swing.next(gibbon, @clearing.near_rhythm(@loads())))
    }
    :swinging(since, _) if now - since < shortest_hold => @turn = :hanging
    :swinging(_, swing) => return @take_off(gibbon, swing)
    :flying(since, launched) => return @fly(gibbon, launched.after(now - since))
  }

  none
}

fn Crossing.take_off(edit self, gibbon: Gibbon, swing: Swing) -> Event {
  claim @turn is :flying(_, launched)
    and identical(@clearing.near.speed, old @clearing.near.speed - kick_of(gibbon, launched))

  flight = launch(gibbon, swing, @clearing.near)
  @clearing.kick_near(kick_of(gibbon, flight))
  @turn = :flying(@now(), flight)
  @leaps += 1
  @is_swing_spent = false
  @awaited = none
  :took_off(gibbon)
}

fn Crossing.fly(edit self, gibbon: Gibbon, flight: Flight) -> Event? {
  require not @troop.line.is_empty()

  claim if result is some(:caught(caught, along)) {
    caught == gibbon
      and identical(
        @clearing.far.speed,
        old @clearing.far.speed - kick_of(gibbon, flight) * along * along,
      )
  }

  if flight.grip_on(gibbon, @clearing.far) is some(along) {
    @clearing.kick_far(kick_of(gibbon, flight) * along * along)
    @troop.land()
    @call_next()
    return :caught(gibbon, along)
  }

  if not flight.has_missed(@clearing.far) { return none }
  @troop.fall(@now())
  @call_next()
  :missed(gibbon)
}

fn kick_of(gibbon: Gibbon, flight: Flight) -> F64 {
  F64(gibbon.weight) * (flight.velocity.x + wrench) * kick_share
}

fn Crossing.call_next(edit self) { @turn = :stepping_up(@now()) }

fn Crossing.regroup(edit self) -> Event? {
  claim identical(@clearing, old @clearing)
  claim result is (none | some(:rejoined(_) | :stepped_aside | :went_back(_)))

  if @troop.climbers.first() is some(climber) and @now() - climber.since >= climbing_ticks {
    if @troop.line.is_empty() { @call_next() }
    @troop.rejoin()
    return :rejoined(climber.gibbon)
  }

  if @turn is :flying(_, _) { return none }
  if @swing() < @mark { @is_swing_spent = true }
  if not @is_little_one_stuck() { return none }
  if @troop.line.size > 1 and @turn == :hanging {
    @troop.step_aside()
    @call_next()
    return :stepped_aside
  }

  @send_help()
}

pub fn Crossing.is_little_one_next(self) -> Bool {
  next = @troop.line.first() else @troop.climbers.first()?.gibbon
  next == :little_one
}

pub fn Crossing.is_little_one_over(self) -> Bool { @troop.across.has(:little_one) }

// Whether Little One is the next to go, with no swing left that it can borrow.
pub fn Crossing.is_little_one_stuck(self) -> Bool { @is_little_one_next() and @is_swing_spent }

// If Little One is the last one left, the heaviest goes back to lend it another swing.
fn Crossing.send_help(edit self) -> Event? {
  if @troop.line.size + @troop.climbers.size > 1 { return none }
  helper = try @heaviest_across()
  @troop.go_back(try @troop.across.find(helper), @now())
  :went_back(helper)
}

pub fn Crossing.heaviest_across(self) -> Gibbon? { @troop.across.max_by(gibbon => gibbon.weight) }

// Gives every gibbon a pose at each tick. It follows a crossing, and never affects it.
import ../rules/bough { Bough }
import ../rules/crossing { Crossing, Event, climbing_ticks }
import ../rules/gibbon { Gibbon }
import ../rules/leap { Flight }
import ../rules/time { seconds, tick_seconds }
import ../rules/vector { Vector }
import ./easing { ease }
import ./pose { Pose, climbing, dangling, flying, hanging, singing, sitting, walking }
import ./tree { bark_at, outward }

// Distances along a bough are from its root, at 0, to its tip, at 1.
const seat_spacing = 0.062
const walking_speed = 0.2
const climbing_speed = 0.6
const foot_of_trunk = 0.1

// In radians a tick. No swing is this fast, so it only slows one who's let go without leaping.
const turning_speed = 0.1

const dangling_ticks = 130
const falling_ticks = 220

pub type Act = sits | sings | walks | hangs | flies | dangles | falls | climbs

// - `since` is when the act began, and `from` is the pose that it's easing out of.
// - `along` is its place on the bough that it's on.
// - `flight` is how it was moving when it last caught hold, missed or dropped.
// - `angle` is how far it has swung out under the near tip, and `arrival` how far under the far
//   bough as it caught hold.
pub data Actor {
  gibbon: Gibbon,
  pose: Pose,
  from: Pose,
  along: F64,
  act: Act = :sits,
  since: Int = -1000,
  flight: Flight = Flight { position: Vector {}, velocity: Vector {} },
  angle: F64 = 0.0,
  arrival: F64 = 0.0,
}

pub type Cast { pub readonly actors: List<Actor> }

pub fn Cast.new(crossing: Crossing) -> Cast {
  var actors = List<Actor>()
  for place, gibbon in crossing.troop.line {
    act: Act = if place == 0 { :hangs } else { :sits }
    pose = sitting(0.0)
    actors.push(Actor { gibbon, pose, from: pose, along: near_seat(place), act })
  }

  var cast = Cast { actors }
  cast.follow(crossing, none)
  cast
}

// Call it after each tick, with that tick's event.
pub fn Cast.follow(edit self, crossing: Crossing, event: Event?) {
  for edit actor in @actors {
    if event is some(happened) { actor.react(happened, crossing) }
    target = actor.perform(crossing)
    progress = F64(crossing.now() - actor.since) / easing_ticks(actor.act)
    actor.pose = actor.from.toward(target, ease(progress))
  }
}

table easing_ticks(act: Act) -> F64 {
  :flies   => 10.0
  :dangles => 16.0
  :climbs  => 1.0
  :hangs   => 40.0
  else     => 24.0
}

fn Actor.react(edit self, event: Event, crossing: Crossing) {
  match event {
    :caught(gibbon, along) if gibbon == @gibbon => {
      to_grip = crossing.clearing.far.point(along) - @flight.position
      @along = along
      @arrival = -to_grip.x.atan2(-to_grip.y).clamp(-1.0, 1.6)
      @begin(:dangles, crossing)
    }
    :missed(gibbon) if gibbon == @gibbon => @begin(:falls, crossing)
    :went_back(gibbon) if gibbon == @gibbon => {
      @flight = Flight { position: @pose.chest, velocity: Vector { x: -250.0, y: -120.0 } }
      @begin(:falls, crossing)
    }
    else => {}
  }
}

fn Actor.begin(edit self, act: Act, crossing: Crossing) {
  if act == @act { return }
  @act = act
  @since = crossing.now()
  @from = @pose
}

fn Actor.perform(edit self, crossing: Crossing) -> Pose {
  troop = crossing.troop
  if troop.line.find(@gibbon) is some(place) { return @wait_or_leap(crossing, place) }
  if troop.across.find(@gibbon) is some(place) { return @arrive(crossing, place) }
  place = troop.climbers.find_where(climber => climber.gibbon == @gibbon)
    else panic("a gibbon is nowhere")

  @fall_and_climb(crossing, place)
}

fn Actor.wait_or_leap(edit self, crossing: Crossing, place: Int) -> Pose {
  bough = crossing.clearing.near
  if place > 0 {
    // The line moves up as soon as the first one is in the air.
    moved_up = if crossing.turn is :flying(_, _) { 1 } else { 0 }
    return @walk_to(near_seat(place - moved_up), bough, crossing)
  }

  if crossing.turn is :flying(since, launched) {
    @flight = launched.after(crossing.now() - since)
    @angle = 0.0
    @begin(:flies, crossing)
    return flying(@flight).placed(@flight.position, @gibbon.size)
  }

  if crossing.turn is :stepping_up(since) and crossing.now() - since < 30 {
    return @walk_to(near_seat(0), bough, crossing)
  }

  @along = near_seat(0)
  @begin(:hangs, crossing)
  angle = if crossing.turn is :swinging(_, swing) { swing.angle() } else { 0.0 }
  @angle = angle.clamp(@angle - turning_speed, @angle + turning_speed)
  hanging(@angle).placed(bough.tip(), @gibbon.size)
}

// It swings under the place that it caught, and then climbs up and walks in.
fn Actor.arrive(edit self, crossing: Crossing, place: Int) -> Pose {
  bough = crossing.clearing.far
  if @act != :dangles or crossing.now() - @since > dangling_ticks {
    return @walk_to(far_seat(place, crossing.troop.family.size), bough, crossing)
  }

  time = seconds(crossing.now() - @since)
  angle = @arrival * (time * 5.5).cos() * (-time * 1.5).exp()
  dangling(angle).placed(bough.point(@along), @gibbon.size)
}

fn Actor.fall_and_climb(edit self, crossing: Crossing, place: Int) -> Pose {
  ticks = crossing.now() - crossing.troop.climbers[place].since
  if ticks < falling_ticks {
    @along = foot_of_trunk
    flight = @flight.after(ticks)
    facing = if flight.velocity.x < 0.0 { -1.0 } else { 1.0 }
    return flying(flight).placed(flight.position, @gibbon.size, facing: facing)
  }

  @begin(:climbs, crossing)

  // The end of the line may move up meanwhile, so it sets its pace afresh at each step.
  distance = near_seat(crossing.troop.line.size + place) - @along
  @along += min(distance / F64(max(climbing_ticks - ticks, 1)), climbing_speed * tick_seconds)
  bough = crossing.clearing.near
  onward = outward(bough, @along).turned() * -1.0
  climbing(onward, @along * 42.0).placed(bark_at(bough, @along), @gibbon.size)
}

// Takes a step toward `seat`, or sits there facing the gap.
fn Actor.walk_to(edit self, seat: F64, bough: Bough, crossing: Crossing) -> Pose {
  limit = walking_speed * tick_seconds
  step = (seat - @along).clamp(-limit, limit)
  @along += step
  feet = bark_at(bough, @along)
  if step.abs() < limit / 100.0 {
    @begin(if crossing.is_finished() { :sings } else { :sits }, crossing)
    time = seconds(crossing.now()) + F64(Int(@gibbon)) * 1.7
    pose = if @act == :sings { singing(time) } else { sitting(time) }
    return pose.placed(feet, @gibbon.size, facing: bough.side.toward_gap)
  }

  @begin(:walks, crossing)
  facing = step.sign() * bough.side.toward_gap
  walking(@along * step.sign() * 90.0 / @gibbon.size).placed(feet, @gibbon.size, facing: facing)
}

fn near_seat(place: Int) -> F64 { 0.97 - F64(place) * seat_spacing }

// The first across goes in the farthest, to leave room for the rest.
fn far_seat(place: Int, family_size: Int) -> F64 {
  0.74 + (F64(place) - F64(family_size - 2) / 2.0) * seat_spacing
}

// Just how far each bough moves in a tick. It's written apart from the code, with numbers of its
// own, so that a push which is added anywhere in the rules breaks a proof here.
import ./bough { Bough }
import ./crossing { Crossing }
import ./gibbon { Gibbon, weight_of }
import ./leap { Flight }
import ./outcome { outcome, ticked }

// The bough's speed after a tick in which its spring pulls it toward the bend `rest`.
spec fn sprung_speed(bough: Bough, rest: F64) -> F64 {
  pull = bough.rate * bough.rate * (rest - bough.bend)
  drag = 2.0 / 12.0 * bough.speed
  bough.speed + (pull - drag) * (1.0 / 120.0)
}

// `after` is the same tree as `before`, and its bend has changed by a tick at `speed`.
spec fn has_moved_at(speed: F64, before: Bough, after: Bough) -> Bool {
  identical(after.bend, before.bend + speed * (1.0 / 120.0))
    and after.side == before.side
    and identical(after.bare_tip, before.bare_tip)
    and identical(after.rate, before.rate)
}

// How far the next tick's wind bends `bough` toward the gap. It's two slow waves, and nothing else.
spec fn gust_on(bough: Bough, crossing: Crossing) -> F64 {
  time = F64(crossing.now() + 1) * (1.0 / 120.0) - bough.bare_tip.x / 400.0
  waves = 0.65 * (time * 0.53).sin() + 0.35 * (time * 1.19 + 1.0).sin()
  crossing.clearing.setting.wind * waves * bough.side.toward_gap
}

// The whole line weighs on the near bough. One who swings adds a tug, and one who flies is off it.
spec fn near_kilograms(crossing: Crossing) -> F64 {
  line = F64(weight_of(crossing.troop.line))
  first = crossing.troop.line.first() else return line
  line + match crossing.turn {
    :swinging(_, swing) => swing.tug(first)
    :flying(_, _) => -F64(first.weight)
    else => 0.0
  }
}

spec fn shove(gibbon: Gibbon, flight: Flight) -> F64 {
  F64(gibbon.weight) * (flight.velocity.x + 130.0) * 0.04
}

// The near bough follows its spring, the wind and the weight on it, and only a takeoff kicks it.
pub proof fn near_bough_moves_exactly(before: Crossing, is_held: Bool) {
  after = ticked(before, is_held)
  near = before.clearing.near
  sag = near_kilograms(before) * before.clearing.setting.give
  speed = sprung_speed(near, sag + gust_on(near, before))

  claim has_moved_at(speed, near, after.clearing.near)
  claim if outcome(before, is_held).event is some(:took_off(gibbon)) {
    after.turn is :flying(_, flight)
      and identical(after.clearing.near.speed, speed - shove(gibbon, flight))
  } else {
    identical(after.clearing.near.speed, speed)
  }
}

// So does the far bough, and only a landing kicks it, the more so the nearer it is to the tip.
pub proof fn far_bough_moves_exactly(before: Crossing, is_held: Bool) {
  after = ticked(before, is_held)
  far = before.clearing.far
  sag = F64(weight_of(before.troop.across)) * before.clearing.setting.give * 0.25
  speed = sprung_speed(far, sag + gust_on(far, before))

  claim has_moved_at(speed, far, after.clearing.far)
  claim if outcome(before, is_held).event is some(:caught(gibbon, along)) {
    before.turn is :flying(since, launched)
      and identical(
        after.clearing.far.speed,
        speed - shove(gibbon, launched.after(after.now() - since)) * along * along,
      )
  } else {
    identical(after.clearing.far.speed, speed)
  }
}

// Nor can anything move the trees, stiffen the wind or skip ahead to another gust.
pub proof fn setting_stays(before: Crossing, is_held: Bool) {
  after = ticked(before, is_held)

  claim identical(after.clearing.setting, before.clearing.setting)
  claim after.now() == before.now() + 1
}

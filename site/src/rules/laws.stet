// The brief's rules about the boughs, which compare one crossing with another. They're all proved.
import ./bough { Bough }
import ./clearing { Loads, Setting }
import ./crossing { Crossing, resting_loads }
import ./gibbon { weight_of }
import ./outcome { outcome, ticked }
import ./troop { Troop }
import ./wind { wind_at }

// Both crossings are in the same place, and their next tick brings the same gust to `bough`. Their
// clocks may differ, so a push that's timed in any other way would break the proofs below.
spec fn share_the_wind(a: Crossing, b: Crossing, bough: Bough) -> Bool {
  identical(a.clearing.setting, b.clearing.setting)
    and identical(next_gust(a, bough), next_gust(b, bough))
}

fn next_gust(crossing: Crossing, bough: Bough) -> F64 {
  wind_at(crossing.clearing.setting.wind, crossing.now() + 1, bough.bare_tip.x)
}

// The first in line is doing the same thing in both, and has been for as long.
spec fn share_the_turn(a: Crossing, b: Crossing) -> Bool {
  match (a.turn, b.turn) {
    (:stepping_up(_) | :hanging, :stepping_up(_) | :hanging) => true
    (:swinging(since_a, swing_a), :swinging(since_b, swing_b)) =>
      a.now() - since_a == b.now() - since_b and identical(swing_a, swing_b)
    (:flying(since_a, flight_a), :flying(since_b, flight_b)) =>
      a.now() - since_a == b.now() - since_b and identical(flight_a, flight_b)
    else => false
  }
}

// The near bough moves only by the wind, its own spring and the gibbons on it. Whatever else
// differs between two crossings, it moves the same way in both.
pub proof fn near_bough_feels_only_its_own(a: Crossing, b: Crossing, is_held: Bool) {
  require identical(a.clearing.near, b.clearing.near) and share_the_wind(a, b, a.clearing.near)
  require a.troop.line == b.troop.line and share_the_turn(a, b)

  claim identical(ticked(a, is_held).clearing.near, ticked(b, is_held).clearing.near)
}

// So does the far bough. Whether a gibbon lands on it, and how hard, depend only on that gibbon's
// flight. physics.stet shows that nothing else the first in line does can move it.
pub proof fn far_bough_feels_only_the_one_who_lands(
  a: Crossing,
  b: Crossing,
  holds_a: Bool,
  holds_b: Bool,
) {
  require identical(a.clearing.far, b.clearing.far) and share_the_wind(a, b, a.clearing.far)
  require a.troop.across == b.troop.across
  require a.troop.line.first() == b.troop.line.first() and share_the_turn(a, b)

  claim lands(a, holds_a) == lands(b, holds_b)
  claim identical(ticked(a, holds_a).clearing.far, ticked(b, holds_b).clearing.far)
}

fn lands(crossing: Crossing, is_held: Bool) -> Bool {
  outcome(crossing, is_held).event is some(:caught(_, _))
}

// The gap at rest is wider after each gibbon that crosses.
pub proof fn gap_widens(setting: Setting, troop: Troop) {
  require not troop.line.is_empty()
  require 0.0 <= setting.width <= 1000.0 and troop.family.size <= 6

  claim setting.gap_at_rest(resting_loads(landed(troop)))
    > setting.gap_at_rest(resting_loads(troop))

  moving_weight_widens(
    setting,
    weight_of(troop.line),
    weight_of(troop.across),
    troop.line[0].weight,
  )
}

proof fn moving_weight_widens(setting: Setting, near: Int, far: Int, moved: Int) {
  require 0.0 <= setting.width <= 1000.0
  require 1 <= moved <= near <= 100 and 0 <= far <= 100

  claim setting.gap_at_rest(Loads { near: F64(near - moved), far: F64(far + moved) })
    > setting.gap_at_rest(Loads { near: F64(near), far: F64(far) })
}

fn landed(take troop: Troop) -> Troop {
  require not troop.line.is_empty()

  troop.land()
  troop
}

// A tree that leans over the gap, as a damped spring. Its whole state is how far its tip has bent
// toward the gap, and how fast.
import math { tau }
import ./time { tick_seconds }
import ./vector { Vector }

// A swing shrinks to about a third in this many seconds.
const fading_seconds = 12.0

// A bend of 1 moves the tip this far toward the gap, and this far down.
pub const lean = 0.96
const dip = 0.28

pub table Side | toward_gap: F64 {
  near         | 1.0
  far          | -1.0
}

// Only `sway` and `kick` can move a bough, since no other file can write its fields.
pub type Bough {
  pub readonly side: Side,
  // Where the tip is when the bough is bare and the air is still.
  pub readonly bare_tip: Vector,
  // The spring's rate, in radians a second.
  pub readonly rate: F64,
  pub readonly bend: F64,
  pub readonly speed: F64,
}

// A bough that swings to and fro once in `period` seconds, and is at rest under `load`.
pub fn Bough.new(side: Side, bare_tip: Vector, period: F64, load: F64) -> Bough {
  Bough { side, bare_tip, rate: tau / period, bend: load, speed: 0.0 }
}

// Moves on by one tick. `load` and `wind` are each given as the bend that they'd hold it at.
pub fn Bough.sway(edit self, load: F64, wind: F64) {
  pull = @rate * @rate * (@balance(load, wind) - @bend)
  drag = 2.0 / fading_seconds * @speed
  @speed += (pull - drag) * tick_seconds
  @bend += @speed * tick_seconds
}

// A gibbon's shove, which sends the bough away from the gap.
pub fn Bough.kick(edit self, strength: F64) {
  // A kick never makes a bough jump to another place.
  claim identical(self, Bough { ..old self, speed: @speed })

  @speed -= strength
}

// How a bough would go on swinging if it were left alone. It goes `width` to either side of its
// balance, and is nearest the gap when `cycles` is 0.
pub data Rhythm { width: F64, period: F64, cycles: F64 }

pub fn Bough.rhythm(self, load: F64, wind: F64) -> Rhythm {
  phase = Vector { x: @bend - @balance(load, wind), y: -@speed / @rate }
  Rhythm { width: phase.length(), period: tau / @rate, cycles: phase.y.atan2(phase.x) / tau }
}

fn Bough.balance(self, load: F64, wind: F64) -> F64 { load + wind * @side.toward_gap }

pub fn Bough.tip(self) -> Vector { @bare_tip + @direction() * @bend }
pub fn Bough.tip_velocity(self) -> Vector { @direction() * @speed }

fn Bough.direction(self) -> Vector { Vector { x: lean * @side.toward_gap, y: dip } }

// The point that's `along` the way from the root, at 0, to the tip, at 1. The tree is a Bézier
// curve, and the farther out a point is, the more of the bend it shares.
pub fn Bough.point(self, along: F64) -> Vector {
  rest = 1.0 - along
  from_tip = Vector { x: -450.0, y: 640.0 } * (rest * rest * rest)
    + Vector { x: -490.0, y: 40.0 } * (3.0 * rest * rest * along)
    + Vector { x: -340.0, y: -120.0 } * (3.0 * rest * along * along)

  @bare_tip
    + Vector { x: from_tip.x * @side.toward_gap, y: from_tip.y }
    + @direction() * (@bend * along * along)
}

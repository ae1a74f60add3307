// How a gibbon swings, flies and catches.
import math { tau }
import ./bough { Bough }
import ./gibbon { Gibbon }
import ./time { seconds }
import ./vector { Vector, hanging_at }

pub const gravity = 620.0

// How far a full swing goes to either side, in radians.
pub const widest_angle = 1.35

// A gibbon pulls itself upward as it lets go, by this share of its forward speed.
const lift = 0.4

// The share of the bough's own speed that a gibbon carries into the air.
const carry = 0.5

// The places along the far bough that a gibbon can catch, starting from the tip.
const grips = [1.0, 0.97, 0.94, 0.91, 0.88, 0.85, 0.82, 0.79, 0.76]

// `angle` is from straight down toward the gap, and `speed` is along the arc.
pub data Swing { angle: F64, speed: F64 }

// The swing after `ticks` of holding. It starts backward, and is full by the first way forward.
pub fn swing_after(gibbon: Gibbon, ticks: Int) -> Swing {
  cycles = seconds(ticks) / gibbon.period
  effort = min(cycles / 0.3, 1.0)
  Swing {
    angle: -widest_angle * effort * (cycles * tau).sin(),
    speed: -gibbon.fling * effort * (cycles * tau).cos(),
  }
}

// The extra kilograms that a swinging gibbon pulls with: more at the bottom, and less at the ends.
pub fn Swing.tug(self, gibbon: Gibbon) -> F64 {
  F64(gibbon.weight) * ((@speed / gibbon.fling).powi(2) - 0.5)
}

pub data Flight { position: Vector, velocity: Vector }

pub fn launch(gibbon: Gibbon, swing: Swing, bough: Bough) -> Flight {
  down = hanging_at(swing.angle)
  forward = Vector { x: down.y, y: -down.x }
  Flight {
    position: bough.tip() + down * gibbon.reach(),
    velocity: forward * swing.speed
      + Vector { y: -lift * max(swing.speed, 0.0) }
      + bough.tip_velocity() * carry,
  }
}

pub fn Flight.after(self, ticks: Int) -> Flight {
  time = seconds(ticks)
  fall = Vector { y: gravity * time }
  Flight { position: @position + (@velocity + fall * 0.5) * time, velocity: @velocity + fall }
}

// How far along `bough` the gibbon catches it, if it's within reach.
pub fn Flight.grip_on(self, gibbon: Gibbon, bough: Bough) -> F64? {
  if @position.x < bough.tip().x - gibbon.reach() { return none }
  grips.first_where(along => (bough.point(along) - @position).length() <= gibbon.reach())
}

// Whether the gibbon has fallen too far to reach `bough`, however that swings.
pub fn Flight.has_missed(self, bough: Bough) -> Bool {
  @velocity.y > 0.0 and @position.y > bough.bare_tip.y + 220.0
}

// How a gibbon swings, flies and catches.
import math { tau }
import ./bough { Bough, Rhythm }
import ./gibbon { Gibbon }
import ./time { seconds, tick_seconds }
import ./vector { Vector, hanging_at }

pub const gravity = 620.0

// How far a full swing goes to either side, in radians.
pub const widest_angle = 1.35

// A gibbon pulls itself upward as it lets go, by this share of its forward speed.
const lift = 0.4

// The places along the far bough that a gibbon can catch, starting from the tip.
const grips = [1.0, 0.97, 0.94, 0.91, 0.88, 0.85, 0.82, 0.79, 0.76]

// A gibbon's swing under the tip. `cycles` counts swings to and fro, each of which starts backward.
// `effort` grows from 0 to 1, which is a full swing.
pub data Swing { cycles: F64 = 0.0, effort: F64 = 0.0 }

// From straight down, toward the gap.
pub fn Swing.angle(self) -> F64 { -widest_angle * @effort * (@cycles * tau).sin() }

// The speed along the arc, as a share of the gibbon's fling.
fn Swing.pace(self) -> F64 { -@effort * (@cycles * tau).cos() }

pub fn Swing.is_going_back(self) -> Bool { (@cycles * tau).cos() > 0.0 }

// The swing after another tick of holding, under a bough that's swinging in `rhythm`.
pub fn Swing.next(self, gibbon: Gibbon, rhythm: Rhythm) -> Swing {
  own_rate = 1.0 / gibbon.period
  rate = if gibbon == :little_one { @rate_in_step(own_rate, rhythm) } else { own_rate }
  Swing {
    cycles: @cycles + rate * tick_seconds,
    effort: min(@effort + own_rate * tick_seconds / 0.3, 1.0),
  }
}

// Little One is so light that a swinging bough sets its tempo. It falls into step, two swings to
// the bough's one, and so comes forward whenever the bough does.
fn Swing.rate_in_step(self, own_rate: F64, rhythm: Rhythm) -> F64 {
  lag = 2.0 * rhythm.cycles + 0.87 - @cycles
  led_rate = 2.0 / rhythm.period + 0.45 * (lag * tau).sin()
  own_rate + (led_rate - own_rate) * min(rhythm.width / 25.0, 1.0)
}

// The extra kilograms that a swinging gibbon pulls with: more at the bottom, and less at the ends.
pub fn Swing.tug(self, gibbon: Gibbon) -> F64 {
  F64(gibbon.weight) * (@pace().powi(2) - @effort / 2.0)
}

pub data Flight { position: Vector, velocity: Vector }

pub fn launch(gibbon: Gibbon, swing: Swing, bough: Bough) -> Flight {
  down = hanging_at(swing.angle())
  speed = swing.pace() * gibbon.fling
  Flight {
    position: bough.tip() + down * gibbon.reach(),
    velocity: down.turned() * speed
      + Vector { y: -lift * max(speed, 0.0) }
      + bough.tip_velocity() * gibbon.carry,
  }
}

pub fn Flight.after(self, ticks: Int) -> Flight {
  time = seconds(ticks)
  fall = Vector { y: gravity * time }
  Flight { position: @position + (@velocity + fall * 0.5) * time, velocity: @velocity + fall }
}

// How far along `bough` the gibbon catches it, if it's within reach.
pub fn Flight.grip_on(self, gibbon: Gibbon, bough: Bough) -> F64? {
  if @position.x < bough.tip().x - gibbon.reach() { return none }
  grips.first_where(along => (bough.point(along) - @position).length() <= gibbon.reach())
}

// Whether the gibbon has fallen too far to reach `bough`, however that swings.
pub fn Flight.has_missed(self, bough: Bough) -> Bool {
  @velocity.y > 0.0 and @position.y > bough.bare_tip.y + 220.0
}

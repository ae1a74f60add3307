// The two trees and the wind between them. Gibbons reach them only by their weight and their kicks.
import ./bough { Bough, Rhythm, lean }
import ./vector { Vector }
import ./wind { wind_at }

// Those who have crossed sit close in to the far trunk, where their weight counts for this share.
const far_leverage = 0.25

pub type Give = F64 where 1.0 <= it <= 5.0

// - `width` is between the tips of the bare boughs, and `rise` is how much higher the far one is.
// - `give` is how far a kilogram bends the near bough.
// - Each period is the seconds that its tree takes to swing to and fro.
// - `wind` is the most that a gust bends a bough.
pub data Setting {
  width: F64,
  give: Give = 2.0,
  rise: F64 = 0.0,
  near_period: F64 = 2.6,
  far_period: F64 = 2.6,
  wind: F64 = 4.0,
}

// The kilograms on each bough.
pub data Loads { near: F64, far: F64 }

// The distance across from tip to tip, once the boughs have settled in still air.
pub fn Setting.gap_at_rest(self, loads: Loads) -> F64 {
  @width - lean * (@near_sag(loads) + @far_sag(loads))
}

fn Setting.near_sag(self, loads: Loads) -> F64 { loads.near * @give }
fn Setting.far_sag(self, loads: Loads) -> F64 { loads.far * @give * far_leverage }

pub type Clearing {
  pub readonly setting: Setting,
  pub readonly now: Int,
  pub readonly near: Bough,
  pub readonly far: Bough,
}

// Both boughs are at rest under `loads`, at the tick `now`.
pub fn Clearing.new(setting: Setting, loads: Loads, now: Int = 0) -> Clearing {
  near_tip = Vector { x: -setting.width / 2.0 }
  far_tip = Vector { x: setting.width / 2.0, y: -setting.rise }
  near_wind = wind_at(setting.wind, now, near_tip.x)
  far_wind = wind_at(setting.wind, now, far_tip.x)
  Clearing {
    setting,
    now,
    near: Bough(:near, near_tip, setting.near_period, setting.near_sag(loads) + near_wind),
    far: Bough(:far, far_tip, setting.far_period, setting.far_sag(loads) - far_wind),
  }
}

pub fn Clearing.tick(edit self, loads: Loads) {
  @now += 1
  @near.sway(@setting.near_sag(loads), @wind_on(@near))
  @far.sway(@setting.far_sag(loads), @wind_on(@far))
}

pub fn Clearing.kick_near(edit self, strength: F64) { @near.kick(strength) }
pub fn Clearing.kick_far(edit self, strength: F64) { @far.kick(strength) }

pub fn Clearing.gap(self) -> F64 { @far.tip().x - @near.tip().x }

// How far the two boughs are swinging, added together. This is what there is to borrow.
pub fn Clearing.swing(self, loads: Loads) -> F64 {
  @near_rhythm(loads).width + @far.rhythm(@setting.far_sag(loads), @wind_on(@far)).width
}

pub fn Clearing.near_rhythm(self, loads: Loads) -> Rhythm {
  @near.rhythm(@setting.near_sag(loads), @wind_on(@near))
}

pub fn Clearing.wind_on(self, bough: Bough) -> F64 {
  wind_at(@setting.wind, @now, bough.bare_tip.x)
}

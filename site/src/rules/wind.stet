import ./time { seconds }

// How far the wind leans a bough at `x` toward the far side. It's never more than `strength`.
// Gusts travel across the gap, so they reach the two trees at different times.
pub fn wind_at(strength: F64, now: Int, x: F64) -> F64 {
  time = seconds(now) - x / 400.0
  strength * (0.65 * (time * 0.53).sin() + 0.35 * (time * 1.19 + 1.0).sin())
}

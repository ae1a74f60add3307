// The rules move in whole ticks, so the same releases give the same crossing on every screen.
pub const ticks_per_second = 120
pub const tick_seconds = 1.0 / 120.0

pub fn seconds(ticks: Int) -> F64 { F64(ticks) * tick_seconds }

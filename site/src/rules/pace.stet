// The world moves in ticks, which are all the same length.

pub const ticks_per_second = 20
pub const tick_seconds: F64 = 1.0 / F64(ticks_per_second)

// A browser's milliseconds and pixels have fractions, so one that's exactly on a limit may be
// worked out as a hair to either side of it. These take such a number to be on the limit.

const hair = 0.001

pub fn is_at_most(number: F64, limit: F64) -> Bool { number <= limit + hair }
pub fn is_under(number: F64, limit: F64) -> Bool { number < limit - hair }

expect is_at_most(0.1 + 0.2, 0.3) and not is_at_most(300.1, 300.0)
expect not is_under(0.7 - 0.4, 0.3) and is_under(999.9, 1000.0)

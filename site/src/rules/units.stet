// The rules count time and direction in whole numbers, so that "before", "after" and "inside" have
// exact answers. Both units are far finer than anyone can see or hear.

// A tick is a millisecond of the sky's time. Tick 0 is the start of the piece.
pub const ticks_per_day = 86_400_000
pub const days_per_year = 365.256

// An angle is counted in millionths of a degree, counterclockwise, as the planets travel.
pub const degree = 1_000_000
pub const full_turn = 360 * degree

pub fn to_days(ticks: Int) -> F64 { F64(ticks) / F64(ticks_per_day) }
pub fn to_ticks(days: F64) -> Int { (days * F64(ticks_per_day)).round().to_int_clamped() }

pub fn to_degrees(angle: Int) -> F64 { F64(angle) / F64(degree) }
pub fn to_angle(degrees: F64) -> Int { (degrees * F64(degree)).round().to_int_clamped() }

// Lengths and times. Both are exact, so whether a vehicle fits never depends on rounding.

pub type Meters = Decimal(2)

// The upper limit is far beyond any port. It keeps the sums of lengths from overflowing.
pub type Length = Meters where 0.01 <= it <= 100_000

pub const minute = 60
pub const hour = 60 * minute

// As in a timetable, a day may run past midnight, so that 25:30 is half past one the next morning.
pub const longest_day = 48 * hour

// A span of time within a day, or a time of day counted from midnight.
pub type Seconds = Int where 0 <= it <= longest_day

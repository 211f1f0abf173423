// Lengths and times. Both are exact, so whether a vehicle fits never depends on rounding.

pub type Meters = Decimal(2)

// The upper limit is far beyond any port. It keeps the sums of lengths from overflowing.
pub type Length = Meters where 0.01 <= it <= 100_000

pub const minute = 60
pub const hour = 60 * minute

// As in a timetable, a day may run past midnight, so that 25:30 is half past one the next morning.
pub const longest_day = 48 * hour

// A span of time within a day, or a time of day counted from midnight.
pub type Seconds = Int where 0 <= it <= longest_day

// A time of day as a timetable writes it, such as 07:30.
pub data TimeOfDay { seconds: Seconds }

pub TimeOfDay is Shown {
  fn text(self) -> Text {
    "{(@seconds / hour).zero_pad(2)}:{(@seconds % hour / minute).zero_pad(2)}"
  }
}

pub TimeOfDay is FromText {
  misfit = "must be a time from 00:00 to 48:00"

  fn read(text: Str) -> TimeOfDay? {
    (hour_digits, some(minute_digits)) = text.cut(':') else return none
    if hour_digits.size > 2 or minute_digits.size != 2 { return none }
    hours = try hour_digits.parse_digits(10)
    minutes = try minute_digits.parse_digits(10)
    if minutes >= 60 { return none }
    TimeOfDay { seconds: try Seconds.of(hours * hour + minutes * minute) }
  }
}

expect TimeOfDay.read("7:05") == TimeOfDay { seconds: 25_500 }
expect "{TimeOfDay { seconds: 25 * hour + 359 }}" == "25:05"

expect ["", "7", "7:5", "07:60", "48:01", "-1:00", "07:+5", ":30", "07:00:00"].all(
  text => TimeOfDay.read(text) is none
)

// How the reports work out and write their numbers.
import ./units { Meters, minute }

pub fn average(total: Int, count: Size) -> F64 { F64(total) / F64(count) }
pub fn minutes(seconds: F64) -> F64 { seconds / F64(minute) }

pub fn meters_text(length: Meters) -> Text { length.text().without_trailing_zeros() }

expect [Meters(90), Meters(87.5)].map(length => meters_text(length)) == ["90", "87.5"]

// A small amount gets more places, so that a real difference is never shown as zero.
pub fn figure(amount: F64, extra_places: Int = 0) -> Text {
  var places = 2
  while 0.0 < amount.abs() < 10.0.powi(1 - places) { places += 1 }
  amount.to_fixed(places + extra_places)
}

expect [0.0, 0.004, -0.05, 0.5, 12.345].map(amount => figure(amount))
  == ["0.00", "0.0040", "-0.050", "0.50", "12.35"]

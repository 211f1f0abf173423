import random
import ./samples { contest_of, rows_of, steady_days }

test "each pair of layouts is compared once, and the better one is named whichever is first" {
  scores_by_layout = [
    steady_days(50, left_behind: 5),
    steady_days(50, left_behind: 9),
    steady_days(50, left_behind: 1),
    steady_days(50, left_behind: 5),
  ]
  pairs = pairs_table(contest_of(scores_by_layout, strictness: 8), :left_behind, "Pair")
  expect rows_of(pairs)[1..] == [
    "b vs a +4.00 1.60 a",
    "c vs a -4.00 1.60 c",
    "d vs a 0.00 0.00 (too close to call)",
    "c vs b -8.00 3.20 c",
    "d vs b -4.00 1.60 d",
    "d vs c +4.00 1.60 c",
  ]
}

test "each column has its own average" {
  first = Score {
    vehicles: 10,
    left_behind: 5,
    missed_a_sailing: 3,
    stranded: 1,
    total_wait: 6000,
    longest_wait: 1200,
    road_time: 90,
  }

  second = Score {
    vehicles: 30,
    left_behind: 2,
    missed_a_sailing: 2,
    total_wait: 30_000,
    longest_wait: 3000,
  }

  scores_by_layout: List<List<Score>> = [[first, second]]
  row = averages_table(contest_of(scores_by_layout, strictness: 10)).lines()[2]
  expect row.words().list() == ["a", "3.50", "0.50", "12.5%", "15.0", "50", "0.75"]
}

// Returns the row for two layouts whose figures differ by this much on each day.
fn row_for(gaps: [Int], measure: Measure, strictness: Strictness) -> Text {
  rival =
    gaps.map(gap => Score { left_behind: 200 + gap, stranded: 200 + gap, road_time: 200 + gap })
  base = gaps.map(_ => Score { left_behind: 200, stranded: 200, road_time: 200 })
  rows_of(pairs_table(contest_of([base, rival], strictness), measure, "Pair"))[1]
}

test "a difference that's only just clear is shown as larger than its noise" {
  gaps = List.filled(12, 1) + List.filled(87, 0)
  expect row_for(gaps, :left_behind, strictness: 11) == "b vs a +0.121 0.116 a"
}

test "a row names a layout just when its printed difference is above its printed noise" (
  seed: u64,
  measure: Measure,
) {
  var rng = random.new(seed)
  lowest = -1 - rng.below(2)
  gaps = List.filled_by(1 + rng.below(200), _ => lowest + rng.below(4))
  for strictness in 1..=40 {
    row = row_for(gaps, measure, strictness)
    [shown, noise] =
      row.words().filter_map(word => word.to_float()) else panic("it has two figures")
    expect (shown.abs() > noise) != row.ends_with("(too close to call)")
  }
}

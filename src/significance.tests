import random
import ./samples { steady_days }

// These are 2 ln(120), 2 ln(360) and 2 ln(5,400), rounded up.
expect [2, 3, 10].map(count => Int(strictness_for(count))) == [10, 12, 18]

test "the strictness is the least that keeps false alarms within 5%, for any number of layouts" {
  var pairs = 0
  for layout_count in 2..=2000 {
    pairs += layout_count - 1
    strictness = F64(strictness_for(layout_count))

    // Each pair is compared on three measures, and a difference can fall either way.
    expect F64(pairs * 3 * 2) * (-strictness / 2.0).exp() <= 0.05
    expect F64(pairs * 3 * 2) * (-(strictness - 1.0) / 2.0).exp() > 0.05
  }
}

test "the types share their 5% as closely as they can, and fewer than three count as three" {
  for layout_count in 2..=100 {
    for type_count in 0..=3 {
      expect strictness_for_types(layout_count, type_count) == strictness_for(layout_count)
    }

    for type_count in 3..=200 {
      strictness = F64(strictness_for_types(layout_count, type_count))

      // A pair's difference can fall either way, so each pair counts in both orders.
      chances = F64(layout_count * (layout_count - 1) * type_count)
      expect chances * (-strictness / 2.0).exp() <= 0.05
      expect chances * (-(strictness - 1.0) / 2.0).exp() > 0.05
    }
  }
}

// Each measure has its own luck, and every gap is the same size, which gives the most false alarms.
test "luck alone shows a clear difference on any measure in at most 5% of trials" {
  (layout_count, days) = (each(2, 3), each(13, 40))
  strictness = strictness_for(layout_count)
  var rng = random.new(7), false_alarms = 0
  for _ in 0..1000 {
    scores_by_layout = List.filled_by(layout_count, _ => List.filled_by(days, _ => {
      Score { left_behind: rng.below(2), stranded: rng.below(2), road_time: rng.below(2) }
    }))

    is_any_clear = scores_by_layout.any(a => scores_by_layout.any(b => {
      Measure.all.any(measure => difference(a, b, measure).finding(strictness) != :too_close)
    }))

    if is_any_clear { false_alarms += 1 }
  }

  expect false_alarms <= 50
}

test "luck alone shows a clear difference for any type in at most 5% of explanations" {
  (layout_count, type_count) = (each(2, 3), each(1, 4, 30))
  strictness = strictness_for_types(layout_count, type_count)
  var rng = random.new(7), false_alarms = 0
  for _ in 0..500 {
    types = List.filled_by(type_count, _ => List.filled_by(layout_count, _ => {
      List.filled_by(60, _ => Score { left_behind: rng.below(2) })
    }))

    is_any_clear = types.any(
      scores_by_layout => scores_by_layout.any(a => scores_by_layout.any(b => {
        difference(a, b, :left_behind).finding(strictness) != :too_close
      }))
    )

    if is_any_clear { false_alarms += 1 }
  }

  expect false_alarms <= 25
}

test "the noise that's shown agrees with the finding" (gaps: List<i8>) {
  if gaps.is_empty() { return }
  scores = gaps.map(gap => Score { left_behind: 200 + Int(gap) })
  found = difference(scores, steady_days(gaps.size, left_behind: 200), :left_behind)
  margin = found.per_day().abs() - found.noise(9)
  expect if found.finding(9) == :too_close { margin < 1e-9 } else { margin > 0.0 }
}

import ./erand48 { Batch }

fn first_draws(take stream: Stream, count: Size) -> List<F64> {
  var draws = List<F64>()
  for _ in 0..count { draws.push(stream.draw()) }
  draws
}

test "a stream carries on from one batch to the next" (seed: u64, day: u16, purpose: Purpose) {
  stream = Stream(seed, day, purpose)
  expect first_draws(stream, 600) == Erand48.generate(stream.state, 600).numbers
}

test "no two seeds, days or purposes share any numbers" {
  var seen = Set<u64>()
  for seed in 0..5 {
    for day in 0..5 {
      for purpose in Purpose.all {
        for draw in first_draws(Stream(u64(seed), day, purpose), 20) {
          expect seen.add(draw.bits())
        }
      }
    }
  }
}

fn answer_with(take numbers: List<F64>) {
  Erand48.generate.answer_next(Batch { numbers, next_state: State { low: 0, middle: 0, high: 0 } })
}

test "a number that's out of range is refused, wherever it is in the batch" {
  var numbers = List.filled(batch_size, 0.5)
  numbers[each(0, 100, batch_size - 1)] = each(1.0, -1e-300, F64.infinity(), F64.nan())
  answer_with(numbers)
  expect first_draws(Stream(1, 1, :arrivals), 1) fails :out_of_range(_)
}

test "both ends of the range are accepted" {
  number = each(0.0, 1.0 - F64.epsilon() / 2.0)
  answer_with(List.filled(batch_size, number))
  expect first_draws(Stream(1, 1, :arrivals), 1) == [number]
}

test "a batch of the wrong size is refused" {
  answer_with(List.filled(each(0, batch_size - 1, batch_size + 1), 0.5))
  expect first_draws(Stream(1, 1, :arrivals), 1) fails :wrong_count(_)
}

import random
import ./samples { steady_days }
import ./significance { strictness_for }

fn winner_of(scores_by_layout: [List<Score>], preferred: Measure? = none) -> Size? {
  winner(scores_by_layout, strictness_for(scores_by_layout.size), preferred)
}

test "a steady difference wins once there are enough days" {
  expect winner_of([steady_days(10, left_behind: 50), steady_days(10, left_behind: 1)]) is none
  expect winner_of([steady_days(11, left_behind: 50), steady_days(11, left_behind: 1)]) == 1
}

test "a few freak days don't make a winner, however bad they were" {
  unlucky = steady_days(5, left_behind: 1_000_000_000_000) + steady_days(995, left_behind: 0)
  expect winner_of([unlucky, steady_days(1000, left_behind: 0)]) is none
}

test "a tie for first place has no winner" {
  (good, bad) = (steady_days(100, left_behind: 1), steady_days(100, left_behind: 9))
  expect winner_of([good, bad, good]) is none
  expect winner_of([bad, good, bad]) == 1
}

test "the road alone can decide, but a trade-off has no winner" {
  clear_road = steady_days(100, left_behind: 5)
  expect winner_of([clear_road, steady_days(100, left_behind: 5, road_time: 60)]) == 0
  expect winner_of([clear_road, steady_days(100, left_behind: 4, road_time: 60)]) is none
}

test "stranding alone can decide, and nothing makes up for it" {
  strands_some = steady_days(100, left_behind: 5, stranded: 1)
  expect winner_of([strands_some, steady_days(100, left_behind: 5)]) == 1
  expect winner_of([strands_some, steady_days(100, left_behind: 5000, road_time: 9000)]) is none
}

test "stranding more on a few freak days doesn't cost a layout its win" {
  unlucky = steady_days(5, left_behind: 1, stranded: 1) + steady_days(95, left_behind: 1)
  expect winner_of([unlucky, steady_days(100, left_behind: 9)]) == 0
}

test "a preference settles a trade-off, unless that measure is too close to call" {
  scores_by_layout = [
    steady_days(100, left_behind: 5),
    steady_days(100, left_behind: 4, road_time: 60),
  ]
  expect winner_of(scores_by_layout, preferred: :road_time) == 0
  expect winner_of(scores_by_layout, preferred: :left_behind) == 1
  expect winner_of(scores_by_layout, preferred: :stranded) is none
}

test "no preference makes up for stranding" {
  strands_some = steady_days(100, left_behind: 5, stranded: 1)
  scores_by_layout = [strands_some, steady_days(100, left_behind: 5000, road_time: 9000)]
  expect winner_of(scores_by_layout, preferred: each(Measure.left_behind, Measure.road_time))
    is none
  expect winner_of(scores_by_layout, preferred: :stranded) == 1
}

test "a few freak days neither win by a preference nor cost a layout that win" {
  steady = steady_days(100, left_behind: 1, road_time: 60)
  lucky = steady_days(5, left_behind: 9) + steady_days(95, left_behind: 9, road_time: 60)
  expect winner_of([lucky, steady], preferred: :road_time) == 1

  unlucky = steady_days(5, left_behind: 9, stranded: 1) + steady_days(95, left_behind: 9)
  expect winner_of([unlucky, steady], preferred: :road_time) == 0
}

// Any score from 0 to 2 on each measure, which stays the same from day to day.
fn each_steady_layout() -> List<Score> {
  steady_days(20, left_behind: each(0..3), stranded: each(0..3), road_time: each(0..3))
}

test "every pair is judged as the rule for a preference says" {
  (a, b, preferred) = (each_steady_layout(), each_steady_layout(), each(Measure.all))
  (ours, theirs) = (a[0].of(preferred), b[0].of(preferred))
  expect beats(a, b, 10, preferred)
    == if ours == theirs {
      beats(a, b, 10, none)
    } else {
      ours < theirs and a[0].stranded <= b[0].stranded
    }
}

// Returns in how many of 500 trials each of three layouts won. Most days are fine, and a few are
// dreadful. The first layout's bad days come with the given chance, and the others' with 0.3.
fn wins(days: Size, chance_of_bad_day: F64) -> List<Int> {
  var rng = random.new(7), counts = List.filled(3, 0)
  for _ in 0..500 {
    scores_by_layout = [chance_of_bad_day, 0.3, 0.3].map(chance => List.filled_by(days, _ => {
      badness = if rng.chance(chance) { rng.below(20).pow(2) } else { 0 }
      Score { left_behind: badness, road_time: badness * rng.below(60) }
    }))

    if winner_of(scores_by_layout) is some(best) { counts[best] += 1 }
  }

  counts
}

test "layouts that differ only by luck seldom have a winner" {
  expect wins(days: each(2, 20, 300), chance_of_bad_day: 0.3).sum() <= 5
}

test "a layout that really is better nearly always wins" {
  counts = wins(days: 500, chance_of_bad_day: 0.1)
  expect counts[0] >= 475 and counts[1] + counts[2] == 0
}

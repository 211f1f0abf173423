import random { Rng }
import ./samples { contest_of, rows_of, steady_days }

test "with no winner, the layouts that were beaten are still ruled out" {
  scores_by_layout = [
    steady_days(50, left_behind: 9),
    steady_days(50, left_behind: 1),
    steady_days(50, left_behind: 1),
  ]

  expect conclusion(contest_of(scores_by_layout, strictness: 11))
    == "No winner: no layout stands clear of all the others.\nRuled out: a, which is beaten by b.\n"
}

test "a layout isn't ruled out by one that strands more, but may be by one that strands fewer" {
  strands_some = steady_days(50, left_behind: 2, stranded: 1)
  scores_by_layout = [strands_some, steady_days(50, left_behind: 9)]
  expect not conclusion(contest_of(scores_by_layout, strictness: 10)).contains("Ruled out")

  with_ties = [strands_some, steady_days(50, left_behind: 2), steady_days(50, left_behind: 2)]

  expect conclusion(contest_of(with_ties, strictness: 12))
    .ends_with("\nRuled out: a, which is beaten by b.\n")
}

test "a winner is said to need its preference if it does against any one layout" {
  on_road = steady_days(50, left_behind: 1, road_time: 60)
  scores_by_layout = [steady_days(50, left_behind: 9), steady_days(50, left_behind: 5), on_road]
  expect conclusion(contest_of(scores_by_layout, strictness: 12), preferred: :road_time).lines()
    == [
      "Preferred: fewer minutes on the road.",
      "Winner: b",
      "It wins only by that preference, and is clearly worse on another measure.",
      "Against a, the preferred measure is too close to call, so the other measures decided.",
    ]
}

test "with a preference, a layout still isn't ruled out by one that strands more" {
  on_road = steady_days(50, left_behind: 1, road_time: 60)
  strands_some = steady_days(50, left_behind: 2, stranded: 1)
  scores_by_layout = [on_road, strands_some, steady_days(50, left_behind: 9)]
  expect conclusion(contest_of(scores_by_layout, strictness: 12), preferred: :road_time).lines()
    == [
      "Preferred: fewer minutes on the road.",
      "No winner: no layout stands clear of all the others.",
      "Ruled out: a, which is beaten by c.",
      "Stranding outweighs the preference: b clearly strands more than a.",
    ]
}

// The freak days hide the road's differences with b, so left behind decides those pairs.
test "layouts that beat each other in a circle are all ruled out" {
  freak_days = steady_days(1, left_behind: 2, road_time: 9000) + steady_days(49, left_behind: 2)
  on_road = steady_days(50, left_behind: 1, road_time: 60)
  scores_by_layout = [steady_days(50, left_behind: 3), freak_days, on_road]
  expect conclusion(contest_of(scores_by_layout, strictness: 12), preferred: :road_time)
      .lines()[2..]
    == [
      "Ruled out: a, which is beaten by b.",
      "Ruled out: b, which is beaten by c.",
      "Ruled out: c, which is beaten by a.",
    ]
}

test "each pair of layouts is compared once, and the better one is named whichever is first" {
  scores_by_layout = [
    steady_days(50, left_behind: 5),
    steady_days(50, left_behind: 9),
    steady_days(50, left_behind: 1),
    steady_days(50, left_behind: 5),
  ]
  pairs = pairs_table(contest_of(scores_by_layout, strictness: 8), :left_behind, "Pair")
  expect rows_of(pairs)[1..] == [
    "b vs a +4.00 1.60 a",
    "c vs a -4.00 1.60 c",
    "d vs a 0.00 0.00 (too close to call)",
    "c vs b -8.00 3.20 c",
    "d vs b -4.00 1.60 d",
    "d vs c +4.00 1.60 c",
  ]
}

test "each column has its own average" {
  first = Score {
    vehicles: 10,
    left_behind: 5,
    missed_a_sailing: 3,
    stranded: 1,
    total_wait: 6000,
    longest_wait: 1200,
    road_time: 90,
  }

  second = Score {
    vehicles: 30,
    left_behind: 2,
    missed_a_sailing: 2,
    total_wait: 30_000,
    longest_wait: 3000,
  }

  scores_by_layout: List<List<Score>> = [[first, second]]
  row = averages_table(contest_of(scores_by_layout, strictness: 10)).lines()[2]
  expect row.words().list() == ["a", "3.50", "0.50", "12.5%", "15.0", "50", "0.75"]
}

// Returns the row for two layouts whose figures differ by this much on each day.
fn row_for(gaps: [Int], measure: Measure, strictness: Strictness) -> Text {
  rival =
    gaps.map(gap => Score { left_behind: 200 + gap, stranded: 200 + gap, road_time: 200 + gap })
  base = gaps.map(_ => Score { left_behind: 200, stranded: 200, road_time: 200 })
  rows_of(pairs_table(contest_of([base, rival], strictness), measure, "Pair"))[1]
}

test "a difference that's only just clear is shown as larger than its noise" {
  gaps = List.filled(12, 1) + List.filled(87, 0)
  expect row_for(gaps, :left_behind, strictness: 11) == "b vs a +0.121 0.116 a"
}

test "a row names a layout just when its printed difference is above its printed noise" (
  seed: u64,
  measure: Measure,
) {
  var rng = random.new(seed)
  lowest = -1 - rng.below(2)
  gaps = List.filled_by(1 + rng.below(200), _ => lowest + rng.below(4))
  for strictness in 1..=40 {
    row = row_for(gaps, measure, strictness)
    [shown, noise] =
      row.words().filter_map(word => word.to_float()) else panic("it has two figures")
    expect (shown.abs() > noise) != row.ends_with("(too close to call)")
  }
}

test "each of a sailing's columns has its own average, and no deck has no share in use" {
  tally = Tally {
    carried: 9,
    aboard: 45,
    deck: 200,
    no_room: 1,
    in_lane: 2,
    at_booth: 3,
    in_queue: 4,
  }

  expect sailing_row("a", tally, days: 2)
    == ["a", "4.5", "22.5%", "5.00", "0.50", "1.00", "1.50", "2.00"]
  expect sailing_row("a", Tally {}, days: 2)[2] == "-"
}

const three_names: List<Text> = ["a", "b", "c"]

// A freak day may make any of a layout's differences too close to call.
fn some_scores(edit rng: Rng) -> List<List<Score>> {
  three_names.map(_ => {
    usual = Score { left_behind: rng.below(3), stranded: rng.below(2), road_time: rng.below(3) }
    var daily = List.filled(20, usual)
    if rng.chance(0.2) { daily[0].left_behind = 900 }
    if rng.chance(0.2) { daily[1].stranded = 900 }
    if rng.chance(0.2) { daily[2].road_time = 900 }
    daily
  })
}

// Returns what the planner reads under "Clearly better" for this pair.
fn shown_better(contest: Contest, measure: Measure, one: Str, other: Str) -> Text {
  rows = pairs_table(contest, measure, "Pair").lines()
  row = rows.first_where(
    line => line.starts_with("{one} vs {other}") or line.starts_with("{other} vs {one}")
  ) else panic("each pair has a row")
  row.words().list()[5..].join(" ")
}

test "a winner is shown as better on the preferred measure, or else said not to be" (seed: u64) {
  var rng = random.new(seed)
  for _ in 0..10 {
    scores_by_layout = some_scores(edit rng)
    contest = contest_of(scores_by_layout, strictness: 12)
    expect not conclusion(contest).contains("prefer")
    for preferred in Measure.all {
      lines = conclusion(contest, preferred).lines()
      best = lines[1].strip_prefix("Winner: ") else continue
      expect lines[3..].map(line => Text(line))
        == three_names
          .filter(other => other != best and shown_better(contest, preferred, best, other) != best)
          .map(
            other => "Against {other}, the preferred measure is too close to call, so the other measures decided."
          )
    }
  }
}

test "with no winner, a lead on the preferred measure counts, or stranding is blamed" (seed: u64) {
  var rng = random.new(seed)
  for _ in 0..10 {
    scores_by_layout = some_scores(edit rng)
    contest = contest_of(scores_by_layout, strictness: 12)
    for preferred in Measure.all {
      text = conclusion(contest, preferred)
      var reasons = List<Text>()
      for first in three_names {
        for second in three_names.filter(name => name != first) {
          if shown_better(contest, preferred, first, second) != first { continue }
          if shown_better(contest, :stranded, first, second) == second {
            reasons.push(
              "Stranding outweighs the preference: {first} clearly strands more than {second}.\n"
            )
          } else if text.contains("No winner") {
            expect text.contains("Ruled out: {second},")
          }
        }
      }

      if text.contains("Winner:") { reasons.clear() }
      expect text.ends_with(reasons.join("")) and text.count("Stranding") == reasons.size
    }
  }
}

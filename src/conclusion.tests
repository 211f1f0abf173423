import random { Rng }
import ./samples { contest_of, steady_days }
import ./scores { Score }
import ./tables { pairs_table }

test "with no winner, the layouts that were beaten are still ruled out" {
  scores_by_layout = [
    steady_days(50, left_behind: 9),
    steady_days(50, left_behind: 1),
    steady_days(50, left_behind: 1),
  ]

  expect conclusion(contest_of(scores_by_layout, strictness: 11))
    == "No winner: no layout stands clear of all the others.\nRuled out: a, which is beaten by b.\n"
}

test "a layout isn't ruled out by one that strands more, but may be by one that strands fewer" {
  strands_some = steady_days(50, left_behind: 2, stranded: 1)
  scores_by_layout = [strands_some, steady_days(50, left_behind: 9)]
  expect not conclusion(contest_of(scores_by_layout, strictness: 10)).contains("Ruled out")

  with_ties = [strands_some, steady_days(50, left_behind: 2), steady_days(50, left_behind: 2)]

  expect conclusion(contest_of(with_ties, strictness: 12))
    .ends_with("\nRuled out: a, which is beaten by b.\n")
}

test "a winner is said to need its preference if it does against any one layout" {
  on_road = steady_days(50, left_behind: 1, road_time: 60)
  scores_by_layout = [steady_days(50, left_behind: 9), steady_days(50, left_behind: 5), on_road]
  expect conclusion(contest_of(scores_by_layout, strictness: 12), preferred: :road_time).lines()
    == [
      "Preferred: fewer minutes on the road.",
      "Winner: b",
      "It wins only by that preference, and is clearly worse on another measure.",
      "Against a, the preferred measure is too close to call, so the other measures decided.",
    ]
}

test "with a preference, a layout still isn't ruled out by one that strands more" {
  on_road = steady_days(50, left_behind: 1, road_time: 60)
  strands_some = steady_days(50, left_behind: 2, stranded: 1)
  scores_by_layout = [on_road, strands_some, steady_days(50, left_behind: 9)]
  expect conclusion(contest_of(scores_by_layout, strictness: 12), preferred: :road_time).lines()
    == [
      "Preferred: fewer minutes on the road.",
      "No winner: no layout stands clear of all the others.",
      "Ruled out: a, which is beaten by c.",
      "Stranding outweighs the preference: b clearly strands more than a.",
    ]
}

// The freak days hide the road's differences with b, so left behind decides those pairs.
test "layouts that beat each other in a circle are all ruled out" {
  freak_days = steady_days(1, left_behind: 2, road_time: 9000) + steady_days(49, left_behind: 2)
  on_road = steady_days(50, left_behind: 1, road_time: 60)
  scores_by_layout = [steady_days(50, left_behind: 3), freak_days, on_road]
  expect conclusion(contest_of(scores_by_layout, strictness: 12), preferred: :road_time)
      .lines()[2..]
    == [
      "Ruled out: a, which is beaten by b.",
      "Ruled out: b, which is beaten by c.",
      "Ruled out: c, which is beaten by a.",
    ]
}

const three_names: List<Text> = ["a", "b", "c"]

// A freak day may make any of a layout's differences too close to call.
fn some_scores(edit rng: Rng) -> List<List<Score>> {
  three_names.map(_ => {
    usual = Score { left_behind: rng.below(3), stranded: rng.below(2), road_time: rng.below(3) }
    var daily = List.filled(20, usual)
    if rng.chance(0.2) { daily[0].left_behind = 900 }
    if rng.chance(0.2) { daily[1].stranded = 900 }
    if rng.chance(0.2) { daily[2].road_time = 900 }
    daily
  })
}

// Returns what the planner reads under "Clearly better" for this pair.
fn shown_better(contest: Contest, measure: Measure, one: Str, other: Str) -> Text {
  rows = pairs_table(contest, measure, "Pair").lines()
  row = rows.first_where(
    line => line.starts_with("{one} vs {other}") or line.starts_with("{other} vs {one}")
  ) else panic("each pair has a row")
  row.words().list()[5..].join(" ")
}

test "a winner is shown as better on the preferred measure, or else said not to be" (seed: u64) {
  var rng = random.new(seed)
  for _ in 0..10 {
    scores_by_layout = some_scores(edit rng)
    contest = contest_of(scores_by_layout, strictness: 12)
    expect not conclusion(contest).contains("prefer")
    for preferred in Measure.all {
      lines = conclusion(contest, preferred).lines()
      best = lines[1].strip_prefix("Winner: ") else continue
      expect lines[3..].map(line => Text(line))
        == three_names
          .filter(other => other != best and shown_better(contest, preferred, best, other) != best)
          .map(
            other => "Against {other}, the preferred measure is too close to call, so the other measures decided."
          )
    }
  }
}

test "with no winner, a lead on the preferred measure counts, or stranding is blamed" (seed: u64) {
  var rng = random.new(seed)
  for _ in 0..10 {
    scores_by_layout = some_scores(edit rng)
    contest = contest_of(scores_by_layout, strictness: 12)
    for preferred in Measure.all {
      text = conclusion(contest, preferred)
      var reasons = List<Text>()
      for first in three_names {
        for second in three_names.filter(name => name != first) {
          if shown_better(contest, preferred, first, second) != first { continue }
          if shown_better(contest, :stranded, first, second) == second {
            reasons.push(
              "Stranding outweighs the preference: {first} clearly strands more than {second}.\n"
            )
          } else if text.contains("No winner") {
            expect text.contains("Ruled out: {second},")
          }
        }
      }

      if text.contains("Winner:") { reasons.clear() }
      expect text.ends_with(reasons.join("")) and text.count("Stranding") == reasons.size
    }
  }
}

// Words a trial's results for the planner.
part report_explanation

import unicode
import ./contest { Contest }
import ./day { Sailing }
import ./explanation { Account, Explanation }
import ./numbers { average, figure, meters_text, minutes }
import ./port_file { Port }
import ./reasons { Tally }
import ./scores { Measure, Score }
import ./terminal { Layout }
import ./traffic { VehicleType }
import ./trial { DayCount, Trial }
import ./units { TimeOfDay }
import ./verdict { Difference, Strictness }

// A shorter trial's report carries a caution, since it gets passed on without README.md.
const enough_days = 500

pub fn comparison(ferry_port: Port, trial: Trial, preferred: Measure?) -> Text {
  spec judged = Contest {
    names: ferry_port.layouts.map(layout => layout.name),
    scores_by_layout: trial.scores_by_layout,
    strictness: verdict.strictness_for(ferry_port.layouts.size),
  }

  // The tables don't depend on the preference. After them comes the conclusion for these layouts,
  // at the strictness for this many of them, and then any caution.
  claim result
    == before_conclusion(ferry_port, trial.seed, judged)
      + conclusion(judged, preferred)
      + caution(trial.days)

  contest = Contest {
    names: layout_names(ferry_port),
    scores_by_layout: trial.scores_by_layout,
    strictness: verdict.strictness_for(ferry_port.layouts.size),
  }

  before_conclusion(ferry_port, trial.seed, contest)
    + conclusion(contest, preferred)
    + caution(trial.days)
}

fn layout_names(ferry_port: Port) -> List<Text> { ferry_port.layouts.map(layout => layout.name) }

fn before_conclusion(ferry_port: Port, seed: u64, contest: Contest) -> Text {
  var sections: List<Text> = [
    opening(ferry_port, seed, contest.scores_by_layout[0]),
    averages_table(contest),
  ]
  for measure in Measure.all {
    sections.push(pairs_table(contest, measure, title_for(measure)))
  }

  sections.join("\n") + "\n"
}

// Every layout has the same vehicles, so `scores` may be any layout's.
fn opening(ferry_port: Port, seed: u64, scores: [Score]) -> Text {
  "{ferry_port.name}: {scores.size.with_noun("day", "days")}, seed {seed}, {vehicles_a_day(scores)} vehicles a day\n"
}

fn vehicles_a_day(scores: [Score]) -> Text {
  average(scores.sum(day => day.vehicles), scores.size).to_fixed(1)
}

// Returns the cells from "Left behind" to "Longest wait".
fn how_vehicles_fared(scores: [Score]) -> List<Text> {
  vehicles = scores.sum(day => day.vehicles)
  missed_percent = 100.0 * average(scores.sum(day => day.missed_a_sailing), vehicles)
  mean_wait = minutes(average(scores.sum(day => day.total_wait), vehicles))
  longest_wait = scores.map(day => day.longest_wait).max() else panic("a trial has a day")
  [
    average(scores.sum(day => day.left_behind), scores.size).to_fixed(2),
    average(scores.sum(day => day.stranded), scores.size).to_fixed(2),
    if vehicles == 0 { "-" } else { "{missed_percent.to_fixed(1)}%" },
    if vehicles == 0 { "-" } else { mean_wait.to_fixed(1) },
    if vehicles == 0 { "-" } else { minutes(F64(longest_wait)).to_fixed(0) },
  ]
}

fn averages_table(contest: Contest) -> Text {
  var rows: List<List<Text>> = [
    ["", "Left behind", "Stranded", "Missed a", "Mean wait", "Longest wait", "On the road"],
    ["Layout", "a day", "a day", "sailing", "min", "min", "min a day"],
  ]

  for index, scores in contest.scores_by_layout {
    road = minutes(average(scores.sum(day => day.road_time), scores.size)).to_fixed(2)
    rows.push([contest.names[index]] + how_vehicles_fared(scores) + [road])
  }

  unicode.format_table(rows, [:left, :right, :right, :right, :right, :right, :right])
}

table title_for(measure: Measure) -> Str {
  :left_behind => "Vehicles left behind a day"
  :stranded    => "Vehicles stranded a day"
  :road_time   => "Minutes on the road a day"
}

fn in_shown_unit(amount: F64, measure: Measure) -> F64 {
  match measure {
    :left_behind | :stranded => amount
    :road_time => minutes(amount)
  }
}

// Returns a difference and its noise, with enough places to show that a clear one is the larger.
fn figures(difference: Difference, measure: Measure, strictness: Strictness) -> (Text, Text) {
  gap = in_shown_unit(difference.per_day(), measure)
  noise = in_shown_unit(difference.noise(strictness), measure)
  var extra = 0
  if gap.abs() > noise {
    while figure(gap.abs(), extra).to_float() == figure(noise, extra).to_float() { extra += 1 }
  }

  (figure(gap, extra), figure(noise, extra))
}

// With `only`, it shows just that layout's pairs.
fn pairs_table(contest: Contest, measure: Measure, title: Str, only: Size? = none) -> Text {
  Contest { names, scores_by_layout, strictness } = contest
  var rows: List<List<Text>> = [[title, "Difference", "Noise", "Clearly better"]]
  for base in 0..names.size {
    for rival in base + 1..names.size {
      if only is some(chosen) and chosen != base and chosen != rival { continue }
      difference = verdict.difference(scores_by_layout[rival], scores_by_layout[base], measure)
      (gap, noise) = figures(difference, measure, strictness)
      sign = if difference.total > 0 { "+" } else { "" }
      better: Text = match difference.finding(strictness) {
        :lower => names[rival]
        :higher => names[base]
        :too_close => "(too close to call)"
      }

      rows.push(["{names[rival]} vs {names[base]}", "{sign}{gap}", noise, better])
    }
  }

  unicode.format_table(rows, [:left, :right, :right, :left])
}

table preference_line(preferred: Measure?) -> Str {
  none               => ""
  some(:left_behind) => "Preferred: fewer vehicles left behind.\n"
  some(:stranded)    => "Preferred: fewer vehicles stranded.\n"
  some(:road_time)   => "Preferred: fewer minutes on the road.\n"
}

fn conclusion(contest: Contest, preferred: Measure? = none) -> Text {
  claim match verdict.winner(contest.scores_by_layout, contest.strictness, preferred) {
    some(best) => result.starts_with("{preference_line(preferred)}Winner: {contest.names[best]}\n")
    none => result.starts_with("{preference_line(preferred)}No winner:")
  }

  winner = verdict.winner(contest.scores_by_layout, contest.strictness, preferred)
  outcome = match winner {
    some(best) => "Winner: {contest.names[best]}\n{why_it_wins(contest, best)}\n"
    none => "No winner: no layout stands clear of all the others.\n{ruled_out_lines(contest, preferred)}{too_few_days_line(contest)}"
  }

  // Where the preference didn't decide, the conclusion ends by saying why.
  caveats: Text = match (preferred, winner) {
    (none, _) => ""
    (some(measure), some(best)) => too_close_lines(contest, measure, best)
    (some(measure), none) => stranding_lines(contest, measure)
  }

  "{preference_line(preferred)}{outcome}{caveats}"
}

fn why_it_wins(contest: Contest, best: Size) -> Text {
  if verdict.winner(contest.scores_by_layout, contest.strictness, none) == best {
    "Against every other layout, it's clearly better on at least one measure and clearly worse on none."
  } else {
    "It wins only by that preference, and is clearly worse on another measure."
  }
}

// Names each layout that's beaten, and the first that beats it.
fn ruled_out_lines(contest: Contest, preferred: Measure?) -> Text {
  Contest { names, scores_by_layout, strictness } = contest
  var text = ""
  for loser, scores in scores_by_layout {
    beaten_by = scores_by_layout.find_where(
      rival => verdict.beats(rival, scores, strictness, preferred)
    ) else continue
    text.add("Ruled out: {names[loser]}, which is beaten by {names[beaten_by]}.\n")
  }

  text
}

// Even the steadiest difference needs more days than the strictness to stand clear.
fn too_few_days_line(contest: Contest) -> Text {
  Contest { names, scores_by_layout, strictness } = contest
  days = scores_by_layout[0].size
  if days > strictness { return "" }
  "It takes at least {strictness + 1} days to tell {names.size} layouts apart.\n"
}

// Names each layout that the winner didn't beat on the preferred measure.
fn too_close_lines(contest: Contest, preferred: Measure, best: Size) -> Text {
  Contest { names, scores_by_layout, strictness } = contest
  var text = ""
  for other, scores in scores_by_layout {
    if other != best
        and verdict.is_too_close(scores_by_layout[best], scores, strictness, preferred) {
      text.add(
        "Against {names[other]}, the preferred measure is too close to call, so the other measures decided.\n"
      )
    }
  }

  text
}

// Names each pair in which stranding cancels a lead on the preferred measure.
fn stranding_lines(contest: Contest, preferred: Measure) -> Text {
  Contest { names, scores_by_layout, strictness } = contest
  var text = ""
  for first, scores in scores_by_layout {
    for second, rival in scores_by_layout {
      if verdict.stranding_outweighs(scores, rival, strictness, preferred) {
        text.add(
          "Stranding outweighs the preference: {names[first]} clearly strands more than {names[second]}.\n"
        )
      }
    }
  }

  text
}

fn caution(days: DayCount) -> Text {
  if days >= enough_days { return "" }
  "A trial of fewer than {enough_days} days can miss rare bad days.\n"
}

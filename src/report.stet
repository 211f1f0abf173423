// Words a trial's results for the planner.
part report_explanation

import unicode
import ./day { Sailing }
import ./explanation { Account, Explanation }
import ./numbers { average, figure, meters_text, minutes }
import ./port_file { Port }
import ./reasons { Tally }
import ./scores { Measure, Score }
import ./terminal { Layout }
import ./traffic { VehicleType }
import ./trial { DayCount, Trial }
import ./units { TimeOfDay }
import ./verdict { Difference, Strictness }

// A shorter trial's report carries a caution, since it gets passed on without README.md.
const enough_days = 500

pub fn comparison(ferry_port: Port, trial: Trial, preferred: Measure?) -> Text {
  // The tables don't depend on the preference. After them comes the conclusion for these layouts,
  // at the strictness for this many of them, and then any caution.
  claim result
    == tables(ferry_port, trial)
      + conclusion(
        ferry_port.layouts.map(layout => layout.name),
        trial,
        verdict.strictness_for(ferry_port.layouts.size),
        preferred,
      )
      + caution(trial.days)

  names = ferry_port.layouts.map(layout => layout.name)
  strictness = verdict.strictness_for(names.size)
  tables(ferry_port, trial) + conclusion(names, trial, strictness, preferred) + caution(trial.days)
}

// Returns all of a comparison that comes before its conclusion.
fn tables(ferry_port: Port, trial: Trial) -> Text {
  names = ferry_port.layouts.map(layout => layout.name)
  strictness = verdict.strictness_for(names.size)
  sections: List<Text> = [
    opening(ferry_port, trial.seed, trial.scores_by_layout[0]),
    averages(names, trial),
    head_to_head(names, trial, :left_behind, strictness),
    head_to_head(names, trial, :stranded, strictness),
    head_to_head(names, trial, :road_time, strictness),
  ]

  sections.join("\n") + "\n"
}

// Every layout has the same vehicles, so `scores` may be any layout's.
fn opening(ferry_port: Port, seed: u64, scores: [Score]) -> Text {
  "{ferry_port.name}: {scores.size.with_noun("day", "days")}, seed {seed}, {vehicles_a_day(scores)} vehicles a day\n"
}

fn vehicles_a_day(scores: [Score]) -> Text {
  average(scores.sum(day => day.vehicles), scores.size).to_fixed(1)
}

// Returns the cells from "Left behind" to "Longest wait".
fn how_vehicles_fared(scores: [Score]) -> List<Text> {
  vehicles = scores.sum(day => day.vehicles)
  missed_percent = 100.0 * average(scores.sum(day => day.missed_a_sailing), vehicles)
  mean_wait = minutes(average(scores.sum(day => day.total_wait), vehicles))
  longest_wait = scores.map(day => day.longest_wait).max() else panic("a trial has a day")
  [
    average(scores.sum(day => day.left_behind), scores.size).to_fixed(2),
    average(scores.sum(day => day.stranded), scores.size).to_fixed(2),
    if vehicles == 0 { "-" } else { "{missed_percent.to_fixed(1)}%" },
    if vehicles == 0 { "-" } else { mean_wait.to_fixed(1) },
    if vehicles == 0 { "-" } else { minutes(F64(longest_wait)).to_fixed(0) },
  ]
}

fn averages(names: [Text], trial: Trial) -> Text {
  var rows: List<List<Text>> = [
    ["", "Left behind", "Stranded", "Missed a", "Mean wait", "Longest wait", "On the road"],
    ["Layout", "a day", "a day", "sailing", "min", "min", "min a day"],
  ]

  for index, scores in trial.scores_by_layout {
    road = minutes(average(scores.sum(day => day.road_time), scores.size)).to_fixed(2)
    rows.push([names[index]] + how_vehicles_fared(scores) + [road])
  }

  unicode.format_table(rows, [:left, :right, :right, :right, :right, :right, :right])
}

table heading(measure: Measure) -> Str {
  :left_behind => "Vehicles left behind a day"
  :stranded    => "Vehicles stranded a day"
  :road_time   => "Minutes on the road a day"
}

fn in_shown_unit(amount: F64, measure: Measure) -> F64 {
  match measure {
    :left_behind | :stranded => amount
    :road_time => minutes(amount)
  }
}

// Returns a difference and its noise, with enough places to show that a clear one is the larger.
fn figures(difference: Difference, measure: Measure, strictness: Strictness) -> (Text, Text) {
  gap = in_shown_unit(difference.per_day(), measure)
  noise = in_shown_unit(difference.noise(strictness), measure)
  var extra = 0
  if gap.abs() > noise {
    while figure(gap.abs(), extra).to_float() == figure(noise, extra).to_float() { extra += 1 }
  }

  (figure(gap, extra), figure(noise, extra))
}

fn head_to_head(names: [Text], trial: Trial, measure: Measure, strictness: Strictness) -> Text {
  pairs_table(heading(measure), names, trial.scores_by_layout, measure, strictness)
}

// With `only`, it shows just that layout's pairs.
fn pairs_table(
  title: Str,
  names: [Text],
  scores_by_layout: [List<Score>],
  measure: Measure,
  strictness: Strictness,
  only: Size? = none,
) -> Text {
  var rows: List<List<Text>> = [[title, "Difference", "Noise", "Clearly better"]]
  for base in 0..names.size {
    for rival in base + 1..names.size {
      if only is some(chosen) and chosen != base and chosen != rival { continue }
      difference = verdict.difference(scores_by_layout[rival], scores_by_layout[base], measure)
      (gap, noise) = figures(difference, measure, strictness)
      sign = if difference.total > 0 { "+" } else { "" }
      better: Text = match difference.finding(strictness) {
        :lower => names[rival]
        :higher => names[base]
        :too_close => "(too close to call)"
      }

      rows.push(["{names[rival]} vs {names[base]}", "{sign}{gap}", noise, better])
    }
  }

  unicode.format_table(rows, [:left, :right, :right, :left])
}

table preference_line(preferred: Measure?) -> Str {
  none               => ""
  some(:left_behind) => "Preferred: fewer vehicles left behind.\n"
  some(:stranded)    => "Preferred: fewer vehicles stranded.\n"
  some(:road_time)   => "Preferred: fewer minutes on the road.\n"
}

fn conclusion(
  names: [Text],
  trial: Trial,
  strictness: Strictness,
  preferred: Measure? = none,
) -> Text {
  claim match verdict.winner(trial.scores_by_layout, strictness, preferred) {
    some(best) => result.starts_with("{preference_line(preferred)}Winner: {names[best]}\n")
    none => result.starts_with("{preference_line(preferred)}No winner:")
  }

  if verdict.winner(trial.scores_by_layout, strictness, preferred) is some(best) {
    why = if verdict.winner(trial.scores_by_layout, strictness, none) == best {
      "Against every other layout, it's clearly better on at least one measure and clearly worse on none."
    } else {
      "It wins only by that preference, and is clearly worse on another measure."
    }

    fallbacks = fallback_lines(names, trial, best, strictness, preferred)
    return "{preference_line(preferred)}Winner: {names[best]}\n{why}\n{fallbacks}"
  }

  var text = "{preference_line(preferred)}No winner: no layout stands clear of all the others.\n"
  for index, scores in trial.scores_by_layout {
    if trial.scores_by_layout.find_where(
      rival => verdict.beats(rival, scores, strictness, preferred)
    ) is some(rival) {
      text.add("Ruled out: {names[index]}, which is beaten by {names[rival]}.\n")
    }
  }

  // Even the steadiest difference needs more days than this to stand clear.
  if trial.days <= strictness {
    text.add("It takes at least {strictness + 1} days to tell {names.size} layouts apart.\n")
  }

  text + stranding_lines(names, trial, strictness, preferred)
}

// Names each layout that the winner didn't beat on the preferred measure.
fn fallback_lines(
  names: [Text],
  trial: Trial,
  best: Size,
  strictness: Strictness,
  preferred: Measure?,
) -> Text {
  measure = preferred else return ""
  var text = ""
  for other, scores in trial.scores_by_layout {
    if other != best
        and verdict.is_too_close(trial.scores_by_layout[best], scores, strictness, measure) {
      text.add(
        "Against {names[other]}, the preferred measure is too close to call, so the other measures decided.\n"
      )
    }
  }

  text
}

// Names each pair in which stranding cancels a lead on the preferred measure.
fn stranding_lines(
  names: [Text],
  trial: Trial,
  strictness: Strictness,
  preferred: Measure?,
) -> Text {
  measure = preferred else return ""
  var text = ""
  for first, scores in trial.scores_by_layout {
    for second, rival in trial.scores_by_layout {
      if verdict.stranding_outweighs(scores, rival, strictness, measure) {
        text.add(
          "Stranding outweighs the preference: {names[first]} clearly strands more than {names[second]}.\n"
        )
      }
    }
  }

  text
}

fn caution(days: DayCount) -> Text {
  if days >= enough_days { return "" }
  "A trial of fewer than {enough_days} days can miss rare bad days.\n"
}

// The tables of a comparison. An explanation reuses some of them for each type.
import unicode
import ./contest { Contest }
import ./numbers { average, figure, minutes }
import ./scores { Measure, Score }
import ./significance { Difference, Strictness }

// Returns the cells from "Left behind" to "Longest wait".
pub fn how_vehicles_fared(scores: [Score]) -> List<Text> {
  vehicles = scores.sum(day => day.vehicles)
  missed_percent = 100.0 * average(scores.sum(day => day.missed_a_sailing), vehicles)
  mean_wait = minutes(average(scores.sum(day => day.total_wait), vehicles))
  longest_wait = scores.map(day => day.longest_wait).max() else panic("a trial has a day")
  [
    average(scores.sum(day => day.left_behind), scores.size).to_fixed(2),
    average(scores.sum(day => day.stranded), scores.size).to_fixed(2),
    if vehicles == 0 { "-" } else { "{missed_percent.to_fixed(1)}%" },
    if vehicles == 0 { "-" } else { mean_wait.to_fixed(1) },
    if vehicles == 0 { "-" } else { minutes(F64(longest_wait)).to_fixed(0) },
  ]
}

pub fn averages_table(contest: Contest) -> Text {
  var rows: List<List<Text>> = [
    ["", "Left behind", "Stranded", "Missed a", "Mean wait", "Longest wait", "On the road"],
    ["Layout", "a day", "a day", "sailing", "min", "min", "min a day"],
  ]

  for index, scores in contest.scores_by_layout {
    road = minutes(average(scores.sum(day => day.road_time), scores.size)).to_fixed(2)
    rows.push([contest.names[index]] + how_vehicles_fared(scores) + [road])
  }

  unicode.format_table(rows, [:left, :right, :right, :right, :right, :right, :right])
}

pub table title_for(measure: Measure) -> Str {
  :left_behind => "Vehicles left behind a day"
  :stranded    => "Vehicles stranded a day"
  :road_time   => "Minutes on the road a day"
}

fn in_shown_unit(amount: F64, measure: Measure) -> F64 {
  match measure {
    :left_behind | :stranded => amount
    :road_time => minutes(amount)
  }
}

// Returns a difference and its noise, with enough places to show that a clear one is the larger.
fn gap_and_noise(difference: Difference, measure: Measure, strictness: Strictness) -> (Text, Text) {
  gap = in_shown_unit(difference.per_day(), measure)
  noise = in_shown_unit(difference.noise(strictness), measure)
  var extra = 0
  if gap.abs() > noise {
    while figure(gap.abs(), extra).to_float() == figure(noise, extra).to_float() { extra += 1 }
  }

  (figure(gap, extra), figure(noise, extra))
}

// With `only`, it shows just that layout's pairs.
pub fn pairs_table(contest: Contest, measure: Measure, title: Str, only: Size? = none) -> Text {
  Contest { names, scores_by_layout, strictness } = contest
  var rows: List<List<Text>> = [[title, "Difference", "Noise", "Clearly better"]]
  for base in 0..names.size {
    for rival in base + 1..names.size {
      if only is some(chosen) and chosen != base and chosen != rival { continue }
      difference = significance.difference(scores_by_layout[rival], scores_by_layout[base], measure)
      (gap, noise) = gap_and_noise(difference, measure, strictness)
      sign = if difference.total > 0 { "+" } else { "" }
      better: Text = match difference.finding(strictness) {
        :lower => names[rival]
        :higher => names[base]
        :too_close => "(too close to call)"
      }

      rows.push(["{names[rival]} vs {names[base]}", "{sign}{gap}", noise, better])
    }
  }

  unicode.format_table(rows, [:left, :right, :right, :left])
}

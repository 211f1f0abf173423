// Puts together what `compare` and `explain` print.
part report_explanation

import unicode
import ./conclusion { conclusion }
import ./contest { Contest }
import ./day { Sailing }
import ./explanation { Account, Explanation }
import ./numbers { average, meters_text, minutes }
import ./port_file { Port }
import ./reasons { Tally }
import ./scores { Measure, Score }
import ./significance
import ./tables { averages_table, how_vehicles_fared, pairs_table, title_for }
import ./terminal { Layout }
import ./traffic { VehicleType }
import ./trial { DayCount, Trial }
import ./units { TimeOfDay }

// A shorter trial's report carries a caution, since it gets passed on without README.md.
const enough_days = 500

pub fn comparison(ferry_port: Port, trial: Trial, preferred: Measure?) -> Text {
  spec judged = Contest {
    names: ferry_port.layouts.map(layout => layout.name),
    scores_by_layout: trial.scores_by_layout,
    strictness: significance.strictness_for(ferry_port.layouts.size),
  }

  // The tables don't depend on the preference. After them comes the conclusion for these layouts,
  // at the strictness for this many of them, and then any caution.
  claim result
    == before_conclusion(ferry_port, trial.seed, judged)
      + conclusion(judged, preferred)
      + caution(trial.days)

  contest = Contest {
    names: layout_names(ferry_port),
    scores_by_layout: trial.scores_by_layout,
    strictness: significance.strictness_for(ferry_port.layouts.size),
  }

  before_conclusion(ferry_port, trial.seed, contest)
    + conclusion(contest, preferred)
    + caution(trial.days)
}

fn layout_names(ferry_port: Port) -> List<Text> { ferry_port.layouts.map(layout => layout.name) }

fn before_conclusion(ferry_port: Port, seed: u64, contest: Contest) -> Text {
  var sections: List<Text> = [
    opening(ferry_port, seed, contest.scores_by_layout[0]),
    averages_table(contest),
  ]

  for measure in Measure.all {
    sections.push(pairs_table(contest, measure, title_for(measure)))
  }

  sections.join("\n") + "\n"
}

// Every layout has the same vehicles, so `scores` may be any layout's.
fn opening(ferry_port: Port, seed: u64, scores: [Score]) -> Text {
  "{ferry_port.name}: {scores.size.with_noun("day", "days")}, seed {seed}, {vehicles_a_day(scores)} vehicles a day\n"
}

fn vehicles_a_day(scores: [Score]) -> Text {
  average(scores.sum(day => day.vehicles), scores.size).to_fixed(1)
}

fn caution(days: DayCount) -> Text {
  if days >= enough_days { return "" }
  "A trial of fewer than {enough_days} days can miss rare bad days.\n"
}

// Plays many days through every layout.
import ./day { play }
import ./port_file { Port }
import ./scores { Score, score }
import ./traffic { Traffic }

pub type DayCount = Int where it >= 1

// `scores` has a list for each layout, with its score on each day. Days are numbered from 1.
pub data Trial { seed: u64, days: DayCount, scores: List<List<Score>> }

pub fn run(ferry_port: Port, seed: u64, days: DayCount) -> Trial {
  var scores = ferry_port.layouts.map(_ => List<Score>())
  for day_number in 1..=days {
    for layout, day_score in score_layouts(ferry_port, seed, day_number) {
      scores[layout].push(day_score)
    }
  }

  Trial { seed, days, scores }
}

fn score_layouts(ferry_port: Port, seed: u64, day_number: Size) -> List<Score> {
  // The day's vehicles are drawn once, and every layout is given exactly those.
  claim Traffic.vehicles.calls.size <= 1
  claim before play(_, timetable, given) {
    timetable == ferry_port.timetable and last Traffic.vehicles returned drawn and given == drawn
  }

  vehicles = ferry_port.traffic.vehicles(seed, day_number)
  var scores = List<Score>()
  for layout in ferry_port.layouts {
    scores.push(score(play(layout, ferry_port.timetable, vehicles), ferry_port.timetable))
  }

  scores
}

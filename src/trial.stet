// Plays many days through every layout.
import ./day { Day, play }
import ./erand48 { Erand48 }
import ./port_file { Port }
import ./scores { Score, score }
import ./terminal { Layout }
import ./traffic { Traffic }

pub type DayCount = Int where it >= 1
pub type DayNumber = Int where it >= 1

// `scores` has a list for each layout, with its score on each day. Days are numbered from 1.
pub data Trial { seed: u64, days: DayCount, scores: List<List<Score>> }

// It can't reach a clock, a file or any other source of chance than erand48, and nor can `replay`.
pub fn run(ferry_port: Port, seed: u64, days: DayCount) -> Trial uses Erand48 {
  var scores = ferry_port.layouts.map(_ => List<Score>())
  for day_number in 1..=days {
    for layout, day_score in score_layouts(ferry_port, seed, day_number) {
      scores[layout].push(day_score)
    }
  }

  Trial { seed, days, scores }
}

fn score_layouts(ferry_port: Port, seed: u64, day_number: DayNumber) -> List<Score> {
  // The day's vehicles are drawn once, and every layout is given exactly those.
  claim Traffic.vehicles.calls.size <= 1
  claim before play(_, timetable, given) {
    timetable == ferry_port.timetable and last Traffic.vehicles returned drawn and given == drawn
  }

  vehicles = ferry_port.traffic.vehicles(seed, day_number)
  var scores = List<Score>()
  for layout in ferry_port.layouts {
    scores.push(score(play(layout, ferry_port.timetable, vehicles), ferry_port.timetable))
  }

  scores
}

// The worst day left the most vehicles behind. A tie goes to the longer time on the road, and then
// to the earlier day.
pub fn worst_day(days: [Score]) -> DayNumber {
  require days.size > 0
  claim result <= days.size
  claim every other in days {
    worst = days[result - 1]
    other.left_behind < worst.left_behind
      or (other.left_behind == worst.left_behind and other.road_time <= worst.road_time)
  }

  index = days.find_min_by(each => (-each.left_behind, -each.road_time)) else panic("there's a day")
  index + 1
}

pub fn replay(ferry_port: Port, layout: Layout, seed: u64, day_number: DayNumber) -> Day
    uses Erand48 {
  play(layout, ferry_port.timetable, ferry_port.traffic.vehicles(seed, day_number))
}

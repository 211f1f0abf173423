// Plays many days through every layout.
import ./day { Day, play }
import ./erand48 { Erand48 }
import ./port_file { Port }
import ./scores { Score, play_and_score, score }
import ./terminal { Layout }
import ./traffic { Traffic, Vehicle }

pub type DayCount = Int where it >= 1
pub type DayNumber = Int where it >= 1

// `scores_by_layout` has each layout's score on each day. Days are numbered from 1.
pub data Trial { seed: u64, days: DayCount, scores_by_layout: List<List<Score>> }

// It can't reach a clock, a file or any other source of chance than erand48, and nor can `replay`.
pub fn run(ferry_port: Port, seed: u64, days: DayCount) -> Trial uses Erand48 {
  // Each day's vehicles are drawn once, in order, from this port's traffic and this seed.
  claim before Traffic.vehicles(traffic, used_seed, day) {
    identical(traffic, ferry_port.traffic)
      and used_seed == seed
      and day == Traffic.vehicles.calls.size + 1
  }

  claim if succeeds { Traffic.vehicles.calls.size == days }
  claim if succeeds { play.calls.size == days * ferry_port.layouts.size }

  // What's filed under a layout and a day is that layout's score with that day's vehicles.
  claim if succeeds { result.seed == seed and result.days == days }
  claim if succeeds { result.scores_by_layout.size == ferry_port.layouts.size }
  claim if succeeds {
    every filed in result.scores_by_layout { filed.size == days }
  }

  claim if succeeds {
    every day in 1..=days {
      any Traffic.vehicles(_, _, drawn_for) returned drawn {
        drawn_for == day and are_filed(result.scores_by_layout, day, ferry_port, drawn)
      }
    }
  }

  var scores_by_layout = ferry_port.layouts.map(_ => List<Score>())
  for day_number in 1..=days {
    invariant every filed in scores_by_layout { filed.size == day_number - 1 }

    for layout, day_score in score_layouts(ferry_port, seed, day_number) {
      scores_by_layout[layout].push(day_score)
    }
  }

  Trial { seed, days, scores_by_layout }
}

// Each layout's entry for this day is its score with these vehicles.
pub spec fn are_filed(
  scores_by_layout: [List<Score>],
  day: Int,
  ferry_port: Port,
  drawn: [Vehicle],
) -> Bool {
  every index, layout in ferry_port.layouts {
    scores_by_layout.get(index) is some(filed)
      and filed.get(day - 1)
        == score(play(layout, ferry_port.timetable, drawn), ferry_port.timetable)
  }
}

fn score_layouts(ferry_port: Port, seed: u64, day_number: DayNumber) -> List<Score> {
  // The day's vehicles are drawn once, and every layout is given exactly those.
  claim Traffic.vehicles.calls.size <= 1
  claim before play(_, timetable, given) {
    timetable == ferry_port.timetable and last Traffic.vehicles returned drawn and given == drawn
  }

  claim if succeeds {
    Traffic.vehicles.calls.size == 1 and play.calls.size == ferry_port.layouts.size
  }

  claim if succeeds { result.size == ferry_port.layouts.size }
  claim if succeeds {
    any Traffic.vehicles(_, _, drawn_for) returned drawn {
      drawn_for == day_number and every index, layout in ferry_port.layouts {
        result[index] == score(play(layout, ferry_port.timetable, drawn), ferry_port.timetable)
      }
    }
  }

  vehicles = ferry_port.traffic.vehicles(seed, day_number)
  var scores = List<Score>()
  for layout in ferry_port.layouts {
    scores.push(play_and_score(layout, ferry_port.timetable, vehicles))
  }

  scores
}

// The worst day left the most vehicles behind. A tie goes to the longer time on the road, and then
// to the earlier day.
pub fn worst_day(scores: [Score]) -> DayNumber {
  require scores.size > 0
  claim result <= scores.size
  claim every other in scores {
    worst = scores[result - 1]
    other.left_behind < worst.left_behind
      or (other.left_behind == worst.left_behind and other.road_time <= worst.road_time)
  }

  claim every earlier in scores[..result - 1] {
    worst = scores[result - 1]
    earlier.left_behind != worst.left_behind or earlier.road_time != worst.road_time
  }

  index =
    scores.find_min_by(each => (-each.left_behind, -each.road_time)) else panic("there's a day")
  index + 1
}

pub fn replay(ferry_port: Port, layout: Layout, seed: u64, day_number: DayNumber) -> Day
    uses Erand48 {
  // It asks for the day's vehicles just as `run` does, and plays exactly those.
  claim if succeeds {
    last Traffic.vehicles(used_traffic, used_seed, drawn_for) returned drawn
      and identical(used_traffic, ferry_port.traffic)
      and used_seed == seed
      and drawn_for == day_number
      and result == play(layout, ferry_port.timetable, drawn)
  }

  play(layout, ferry_port.timetable, ferry_port.traffic.vehicles(seed, day_number))
}

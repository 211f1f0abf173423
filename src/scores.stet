// Measures how a day went.
import ./day { Day, Timetable }
import ./traffic { Vehicle }
import ./units { Seconds }

pub data Score {
  vehicles: Size = 0,

  // A vehicle counts once for each ferry that leaves without it. If it only counted once, a layout
  // could look good by leaving the same few vehicles behind all day.
  left_behind: Size = 0,

  delayed: Size = 0,  // The vehicles that missed at least one sailing.
  stranded: Size = 0,
  total_wait: Size = 0,
  longest_wait: Seconds = 0,
  road_time: Seconds = 0,
}

// The measures on which a layout can win. Less is better.
pub type Measure = left_behind | road_time

pub fn Score.of(self, measure: Measure) -> Size {
  // The claims about the winner rely on this function.
  claim result == if measure == :left_behind { @left_behind } else { @road_time }

  match measure {
    :left_behind => @left_behind
    :road_time => @road_time
  }
}

// Returns the sailings that a vehicle missed, which are those among the first `gone` that it
// was in time for and that could have carried it. It makes no difference whether the vehicle was
// in a lane or out on the road, so slow booths can't hide a miss.
fn missed_sailings(timetable: Timetable, vehicle: Vehicle, gone: Size) -> List<Size> {
  sailings = timetable.sailings[..gone]
  first = sailings.partition_point(sailing => sailing.departs - timetable.cutoff <= vehicle.arrives)
  var missed = List<Size>()
  for index in first..gone {
    if sailings[index].can_carry(vehicle.type_index, vehicle.length) { missed.push(index) }
  }

  missed
}

// A vehicle waits from its arrival until it sails, or until the day ends if it's stranded.
fn Score.add_vehicle(edit self, wait: Seconds, missed: Size) {
  @vehicles += 1
  @left_behind += missed
  if missed > 0 { @delayed += 1 }
  @total_wait += wait
  @longest_wait = max(@longest_wait, wait)
}

// Calls `visit` with each vehicle, when its wait ended, and the sailings that it missed.
pub fn for_each_wait(day: Day, timetable: Timetable, visit: fn(Vehicle, Seconds, [Size])) {
  for index, crossing in day.crossings {
    for lane in crossing.deck {
      for vehicle in lane.vehicles {
        visit(vehicle, crossing.sailing.departs, missed_sailings(timetable, vehicle, gone: index))
      }
    }
  }

  for vehicle in day.stranded {
    visit(vehicle, timetable.closes(), missed_sailings(timetable, vehicle, day.crossings.size))
  }
}

fn road_time(day: Day, closes: Seconds) -> Seconds {
  var total = 0, blocked_since: Seconds? = none
  for entry in day.log {
    if entry.happening is :road_blocked { blocked_since = entry.at }
    if entry.happening is :road_cleared {
      total += entry.at - (blocked_since.take() else panic("only a blocked road clears"))
    }
  }

  if blocked_since is some(since) { total += closes - since }
  total
}

// Every vehicle has to have arrived by the end of the day.
pub fn score(day: Day, timetable: Timetable) -> Score {
  var score = Score { stranded: day.stranded.size, road_time: road_time(day, timetable.closes()) }
  for_each_wait(day, timetable, (vehicle, wait_ended, missed) => {
    score.add_vehicle(wait: wait_ended - vehicle.arrives, missed: missed.size)
  })

  score
}

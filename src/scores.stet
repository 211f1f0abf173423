// Measures how a day went.
part proofs/scores

import ./day { Day, Timetable, could_have_taken, departures_are_in_order, play, times_carried }
import ./lanes { times_parked }
import ./logbook { Entry, queue_length, road_blocks, road_change, road_entries_alternate, up_to }
import ./terminal { Layout }
import ./traffic { Vehicle }
import ./units { Seconds }

pub data Score {
  vehicles: Size = 0,

  // A vehicle counts once for each ferry that leaves without it. If it only counted once, a layout
  // could look good by leaving the same few vehicles behind all day.
  left_behind: Size = 0,

  missed_a_sailing: Size = 0,  // The vehicles that missed at least one sailing.
  stranded: Size = 0,
  total_wait: Size = 0,
  longest_wait: Seconds = 0,
  road_time: Seconds = 0,
}

// The measures on which a layout can win, each with its word for `--prefer`. Less is better.
pub table Measure | word: Str {
  left_behind     | "left-behind"
  stranded        | "stranded"
  road_time       | "road"
}

pub Measure is Shown {
  fn text(self) -> Text { @word }
}

// As one of cli's own choices, it would take "left_behind" too.
pub Measure is FromText {
  misfit = "must be left-behind, stranded or road"

  fn read(text: Str) -> Measure? { Measure.all.first_where(measure => measure.word == text) }
}

pub fn Score.of(self, measure: Measure) -> Size {
  // The claims about the winner rely on this function.
  claim if measure == :left_behind { result == @left_behind }
  claim if measure == :stranded { result == @stranded }
  claim if measure == :road_time { result == @road_time }

  match measure {
    :left_behind => @left_behind
    :stranded => @stranded
    :road_time => @road_time
  }
}

// A vehicle waits from its arrival until it sails, or until the day ends if it's stranded. `gone`
// is the number of ferries that left before its own, which is all of them if it's stranded.
pub data Wait { vehicle: Vehicle, ended: Seconds, gone: Size }

spec fn Wait.is_from(self, day: Day, timetable: Timetable) -> Bool {
  match day.crossings.get(@gone) {
    some(crossing) =>
      times_parked(crossing.deck, @vehicle) > 0 and @ended == crossing.sailing.departs
    none =>
      day.stranded.has(@vehicle) and @gone == day.crossings.size and @ended == timetable.closes()
  }
}

spec fn times_listed(waits: [Wait], vehicle: Vehicle) -> Int {
  waits.count(wait => wait.vehicle == vehicle)
}

// Returns a wait for each of the day's vehicles.
pub fn list_waits(day: Day, timetable: Timetable) -> List<Wait> {
  claim every vehicle: Vehicle {
    times_listed(result, vehicle)
      == times_carried(day.crossings, vehicle) + day.stranded.count_of(vehicle)
  }

  claim every wait in result { wait.is_from(day, timetable) }
  claim result.count(wait => wait.gone == day.crossings.size) == day.stranded.size

  var waits = List<Wait>()
  for gone, crossing in day.crossings {
    for lane in crossing.deck {
      for vehicle in lane.vehicles {
        waits.push(Wait { vehicle, ended: crossing.sailing.departs, gone })
      }
    }
  }

  for vehicle in day.stranded {
    waits.push(Wait { vehicle, ended: timetable.closes(), gone: day.crossings.size })
  }

  waits
}

pub spec fn Wait.misses(self, timetable: Timetable) -> Int {
  timetable.sailings[..min(@gone, timetable.sailings.size)].count(
    sailing => could_have_taken(@vehicle, sailing, timetable.cutoff)
  )
}

spec fn Wait.seconds(self) -> Int { @ended - @vehicle.arrives }

// Returns the sailings that the vehicle missed, which are those among the first `gone` that it
// was in time for and that could have carried it. It makes no difference whether the vehicle was
// in a lane or out on the road, so slow booths can't hide a miss.
pub fn Wait.missed_sailings(self, timetable: Timetable) -> List<Size> {
  claim result.size == @misses(timetable)
  claim every index: Size {
    result.has(index)
      == (index < @gone and could_have_taken(@vehicle, timetable.sailings[index], timetable.cutoff))
  }

  proof departures_are_in_order(timetable)
  sailings = timetable.sailings[..@gone]
  first = sailings.partition_point(sailing => timetable.late_from(sailing) <= @vehicle.arrives)
  var missed = List<Size>()
  for index in first..@gone {
    if sailings[index].can_carry(@vehicle.type_index, @vehicle.length) { missed.push(index) }
  }

  missed
}

// This runs for every vehicle, and a trial is about 2% slower if it isn't inline.
inline fn Score.add_vehicle(edit self, wait: Wait, timetable: Timetable) {
  missed = wait.missed_sailings(timetable).size
  seconds = Seconds(wait.ended - wait.vehicle.arrives)
  @vehicles += 1
  @left_behind += missed
  if missed > 0 { @missed_a_sailing += 1 }
  @total_wait += seconds
  @longest_wait = max(@longest_wait, seconds)
}

// The number of seconds before `closes` at whose end the log has the road as blocked.
spec fn blocked_seconds(log: [Entry], closes: Int) -> Int {
  range_list(0, closes).sum(second => road_blocks(up_to(log, second)))
}

fn road_time(day: Day, closes: Seconds) -> Seconds {
  claim if road_entries_alternate(day.log) and every entry in day.log { entry.at <= closes } {
    result == blocked_seconds(day.log, closes)
  }

  var total = 0, blocked_since: Seconds? = none
  for index, entry in day.log {
    invariant if road_entries_alternate(day.log) {
      road_blocks(day.log[..index]) == Int(blocked_since is not none)
        and total + closes - (blocked_since else closes) == by_entries(day.log[..index], closes)
    }

    if entry.happening is :road_blocked { blocked_since = entry.at }
    if entry.happening is :road_cleared {
      total += entry.at - (blocked_since.take() else panic("only a blocked road clears"))
    }
  }

  if blocked_since is some(since) { total += closes - since }
  proof seconds_by_entries(day.log, closes)
  total
}

// Every vehicle has to have arrived by the end of the day.
pub fn score(day: Day, timetable: Timetable) -> Score {
  spec waits = list_waits(day, timetable)
  claim result.vehicles == waits.size
  claim result.left_behind == waits.sum(wait => wait.misses(timetable))
  claim result.missed_a_sailing == waits.count(wait => wait.misses(timetable) > 0)
  claim result.total_wait == waits.sum(wait => wait.seconds())
  claim every wait in waits { wait.seconds() <= result.longest_wait }
  claim result.longest_wait == 0 or any wait in waits { wait.seconds() == result.longest_wait }
  claim result.stranded == day.stranded.size
  claim result.road_time == road_time(day, timetable.closes())

  var score = Score { stranded: day.stranded.size, road_time: road_time(day, timetable.closes()) }
  for wait in list_waits(day, timetable) { score.add_vehicle(wait, timetable) }
  score
}

// Returns a score for each type, of that type's vehicles alone. The road is no one type's, so these
// have no time on it.
pub fn score_types(day: Day, timetable: Timetable, type_count: Size) -> List<Score> {
  spec waits = list_waits(day, timetable)
  claim result.size == type_count
  claim every index, of_type in result {
    of_type.left_behind == waits.sum(wait => if wait.vehicle.type_index == index {
      wait.misses(timetable)
    } else {
      0
    })
  }

  claim result.sum(of_type => of_type.left_behind) == waits.sum(wait => wait.misses(timetable))

  var scores = List.filled(type_count, Score {})
  for wait in list_waits(day, timetable) {
    scores[wait.vehicle.type_index].add_vehicle(wait, timetable)
  }

  for vehicle in day.stranded { scores[vehicle.type_index].stranded += 1 }
  scores
}

pub fn play_and_score(layout: Layout, timetable: Timetable, vehicles: [Vehicle]) -> Score {
  spec played = play(layout, timetable, vehicles)
  claim result == score(played, timetable)

  // The waits that are scored are those of the vehicles that were given, each just once.
  claim is_permutation(list_waits(played, timetable).map(wait => wait.vehicle), vehicles)
  claim result.vehicles == vehicles.size

  // A layout can't look good by stranding vehicles, since each of those counts as left behind.
  claim if every vehicle in vehicles { timetable.has_ferry_for(vehicle) } {
    result.stranded <= result.missed_a_sailing <= result.left_behind
  }

  // The time on the road is the number of seconds for which the queue is longer than the approach.
  claim if timetable.outlasts(vehicles) {
    result.road_time == range_list(0, timetable.closes())
      .count(second => queue_length(up_to(played.log, second)) > layout.approach)
  }

  day = play(layout, timetable, vehicles)
  day_score = score(day, timetable)
  proof lists_each_once(list_waits(day, timetable), vehicles)
  proof stranded_are_left_behind(list_waits(day, timetable), timetable, vehicles)
  day_score
}

// A day's log, and the terms in which claims read it.
import ./loading { Boarding }
import ./terminal { Move, Parking, booths_freed }
import ./traffic { Vehicle }
import ./units { Meters, Seconds }

pub type Happening =
  | arrived(Vehicle)
  | reached_booth(Vehicle)
  | held(Vehicle)
  | parked(Parking)
  | released(Parking)  // It was held at a booth, and has now parked.
  | began_loading(crossing: Size)
  | boarded(Boarding)
  | sailed(crossing: Size)
  | road_blocked
  | road_cleared

pub data Entry { at: Seconds, happening: Happening }

pub fn record(edit log: List<Entry>, at: Seconds, happening: Happening) {
  claim log == old log + [Entry { at, happening }]
  claim if road_entries_alternate(old log) and may_follow(old log, happening) {
    road_entries_alternate(log)
  }

  log.push(Entry { at, happening })
}

pub fn record_loading(edit log: List<Entry>, at: Seconds, moves: [Move]) {
  claim (old log).is_prefix_of(log)
  claim booths_in_use(log) == booths_in_use(old log) - booths_freed(moves)
  claim queue_length(log) == queue_length(old log) and road_blocks(log) == road_blocks(old log)
  claim if road_entries_alternate(old log) { road_entries_alternate(log) }
  claim every entry in log { entry.at == at or (old log).has(entry) }
  claim every second in 0..at { up_to(log, second) == up_to(old log, second) }
  claim every vehicle: Vehicle {
    times_arrived(log, vehicle) == times_arrived(old log, vehicle)
  }

  claim every vehicle: Vehicle { times_called(log, vehicle) == times_called(old log, vehicle) }
  claim every vehicle: Vehicle {
    times_checked_in(log, vehicle) == times_checked_in(old log, vehicle)
  }

  claim every vehicle: Vehicle {
    every second: Seconds {
      check_ins_due(log, vehicle, second) == check_ins_due(old log, vehicle, second)
    }
  }

  for move in moves {
    match move {
      :boarded(boarding) => record(edit log, at, :boarded(boarding))
      :released(parking) => record(edit log, at, :released(parking))
    }
  }
}

// The log as it stood when this second was over.
pub spec fn up_to(log: [Entry], second: Int) -> [Entry] { log.filter(entry => entry.at <= second) }

pub spec fn times_arrived(log: [Entry], vehicle: Vehicle) -> Int {
  log.count(entry => entry.happening == :arrived(vehicle))
}

pub spec fn times_called(log: [Entry], vehicle: Vehicle) -> Int {
  log.count(entry => entry.happening == :reached_booth(vehicle))
}

pub spec fn times_checked_in(log: [Entry], vehicle: Vehicle) -> Int {
  log.count(entry => match entry.happening {
    :parked(parking) => parking.vehicle == vehicle
    :held(held) => held == vehicle
    else => false
  })
}

// How many times this vehicle reached a booth soon enough to have checked in by this second.
pub spec fn check_ins_due(log: [Entry], vehicle: Vehicle, second: Int) -> Int {
  log.count(
    entry => entry.happening == :reached_booth(vehicle) and entry.at + vehicle.check_in <= second
  )
}

// A vehicle keeps its booth until it parks.
pub spec fn booths_in_use(log: [Entry]) -> Int {
  log.sum(entry => match entry.happening {
    :reached_booth(_) => 1
    :parked(_) | :released(_) => -1
    else => 0
  })
}

pub spec fn queue_length(log: [Entry]) -> Meters {
  log.sum(entry => match entry.happening {
    :arrived(vehicle) => Meters(vehicle.length)
    :reached_booth(vehicle) => -Meters(vehicle.length)
    else => Meters(0)
  })
}

// This is 1 while the road is blocked, and 0 while it's clear.
pub spec fn road_blocks(log: [Entry]) -> Int { log.sum(entry => road_change(entry.happening)) }

pub spec fn road_change(happening: Happening) -> Int {
  match happening {
    :road_blocked => 1
    :road_cleared => -1
    else => 0
  }
}

// Only a clear road is blocked, and only a blocked one clears.
pub spec fn road_entries_alternate(log: [Entry]) -> Bool {
  opaque
  every index, entry in log { may_follow(log[..index], entry.happening) }
}

spec fn may_follow(log: [Entry], happening: Happening) -> Bool {
  road_change(happening) == 0 or 0 <= road_blocks(log) + road_change(happening) <= 1
}

// Terms and lemmas that the proofs of the scores use along the way. None of this is built.
part of scores

proof fn lists_each_once(waits: [Wait], vehicles: [Vehicle]) {
  require every vehicle: Vehicle { times_listed(waits, vehicle) == vehicles.count_of(vehicle) }
  claim is_permutation(waits.map(wait => wait.vehicle), vehicles) and waits.size == vehicles.size

  listed = waits.map(wait => wait.vehicle)
  prove every vehicle: Vehicle { listed.count_of(vehicle) == times_listed(waits, vehicle) }
}

proof fn stranded_are_left_behind(waits: [Wait], timetable: Timetable, vehicles: [Vehicle]) {
  require every vehicle: Vehicle { times_listed(waits, vehicle) == vehicles.count_of(vehicle) }

  spec missed_a_sailing = waits.count(wait => wait.misses(timetable) > 0)
  claim missed_a_sailing <= waits.sum(wait => wait.misses(timetable))
  claim if every vehicle in vehicles { timetable.has_ferry_for(vehicle) } {
    waits.count(wait => wait.gone == timetable.sailings.size) <= missed_a_sailing
  }

  prove every wait in waits { vehicles.has(wait.vehicle) }

  prove every wait in waits {
    if wait.gone == timetable.sailings.size and timetable.has_ferry_for(wait.vehicle) {
      wait.misses(timetable) > 0
    }
  }
}

// Each block adds the rest of the day, and each clearing takes the rest of the day off again.
spec fn by_entries(log: [Entry], closes: Int) -> Int {
  log.sum(entry => road_change(entry.happening) * (closes - entry.at))
}

proof fn seconds_by_entries(log: [Entry], closes: Int) {
  claim if every entry in log { entry.at <= closes } {
    blocked_seconds(log, closes) == by_entries(log, closes)
  }

  last = log.last() else return
  rest = log[..log.size - 1]
  seconds_by_entries(rest, closes)
  change = road_change(last.happening)
  prove log == rest + [last]
  prove every second in 0..closes {
    road_blocks(up_to(log, second))
      == road_blocks(up_to(rest, second)) + (if last.at <= second { change } else { 0 })
  }

  one_entry(last.at, change, closes)
}

proof fn one_entry(at: Int, change: Int, closes: Int) {
  require at >= 0
  claim range_list(0, closes).sum(second => if at <= second { change } else { 0 })
    == change * max(closes - at, 0)
}

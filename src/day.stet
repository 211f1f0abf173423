// Plays one day's vehicles through one layout, by an event queue. No random number is drawn here.
part day_run, proofs/day

import ./lanes { Lane, LanePlan, empty_lanes, follow_plans, has_room, times_parked }
import ./loading
import ./logbook {
  Entry, booths_in_use, check_ins_due, queue_length, record, record_loading, road_blocks,
  road_entries_alternate, times_arrived, times_called, times_checked_in, up_to,
}
import ./terminal { Layout, Parking, Terminal, is_held_up }
import ./traffic { TypeIndex, Vehicle }
import ./units { Length, Meters, Seconds }

// The ferry's ramp is open from `loads_from` until it departs.
pub data Sailing { loads_from: Seconds, departs: Seconds, ferry: Text, deck: List<LanePlan> }
  where loads_from <= departs

pub fn Sailing.can_carry(self, type_index: TypeIndex, length: Length) -> Bool {
  @deck.any(lane => lane.suits(type_index, length))
}

// There's one berth, so a ferry only starts loading once the one before it has left.
pub fn Sailing.can_follow(self, earlier: Sailing) -> Bool {
  earlier.departs <= @loads_from and earlier.departs < @departs
}

// A vehicle is in time for a sailing if it arrives more than `cutoff` before it.
pub data Timetable { sailings: List<Sailing>, cutoff: Seconds }
  where sailings.size > 0, every i in 1..sailings.size { sailings[i].can_follow(sailings[i - 1]) }

// The day ends when the last ferry leaves.
pub fn Timetable.closes(self) -> Seconds {
  // The claims about a day rely on this function.
  claim any sailing in @sailings { sailing.departs == result }
  claim every sailing in @sailings { sailing.departs <= result }

  @sailings[@sailings.size - 1].departs
}

// A vehicle that arrives at this moment or after it is late for the sailing. It may be before
// 00:00.
pub fn Timetable.late_from(self, sailing: Sailing) -> Int { sailing.departs - @cutoff }

// The vehicle was in time for this sailing, and one of its deck lanes is meant for such a vehicle.
pub spec fn could_have_taken(vehicle: Vehicle, sailing: Sailing, cutoff: Int) -> Bool {
  sailing.departs - vehicle.arrives > cutoff and any lane in sailing.deck {
    vehicle.length <= lane.length and lane.takes.has(vehicle.type_index)
  }
}

pub spec fn Timetable.has_ferry_for(self, vehicle: Vehicle) -> Bool {
  any sailing in @sailings { could_have_taken(vehicle, sailing, @cutoff) }
}

// Each of these vehicles has arrived by the end of the day.
pub spec fn Timetable.outlasts(self, vehicles: [Vehicle]) -> Bool {
  every vehicle in vehicles { vehicle.arrives <= @closes() }
}

// A sailing, and the vehicles aboard it.
pub data Crossing { sailing: Sailing, deck: List<Lane> }

pub fn Crossing.carried(self) -> Int { @deck.sum(lane => lane.vehicles.size) }
pub fn Crossing.length_used(self) -> Meters { @deck.sum(lane => lane.used) }
pub fn Crossing.deck_length(self) -> Meters { @deck.sum(lane => Meters(lane.plan.length)) }

// `stranded` has the vehicles that were still waiting when the day ended.
pub data Day { crossings: List<Crossing>, stranded: List<Vehicle>, log: List<Entry> }

pub spec fn times_carried(crossings: [Crossing], vehicle: Vehicle) -> Int {
  crossings.sum(crossing => times_parked(crossing.deck, vehicle))
}

spec fn earliest_ready(vehicle: Vehicle) -> Int { vehicle.arrives + vehicle.check_in }

spec fn Crossing.has_nobody_early(self) -> Bool {
  every vehicle: Vehicle {
    times_parked(@deck, vehicle) <= 0 or earliest_ready(vehicle) <= @sailing.departs
  }
}

// What the log shows when a second is over. Nobody is kept from checking in without a reason.
spec fn keeps_moving(log: [Entry], second: Int, layout: Layout, vehicles: [Vehicle]) -> Bool {
  booths_in_use(log) <= layout.booths and every vehicle: Vehicle {
    arrived = times_arrived(log, vehicle)
    called = times_called(log, vehicle)

    // A vehicle arrives just when it's due.
    arrived == (if vehicle.arrives <= second { vehicles.count_of(vehicle) } else { 0 })
      // It only queues while every booth is in use.
      and (called == arrived or (called < arrived and booths_in_use(log) == layout.booths))
      // Its check-in takes its own check-in time, no more and no less.
      and times_checked_in(log, vehicle) == check_ins_due(log, vehicle, second)
  }
}

spec fn is_right_about_road(log: [Entry], layout: Layout) -> Bool {
  road_blocks(log) == Int(queue_length(log) > layout.approach)
}

// The last of these crossings only takes vehicles that have checked in. It only leaves one of those
// behind if the layout has no lane for it, or if the deck has no room for a vehicle that's waiting
// too and may be in front of it. That may be the vehicle itself.
spec fn sails_fairly(crossings: [Crossing], log: [Entry], layout: Layout) -> Bool {
  Crossing { sailing, deck } = crossings.last() else return true
  before = up_to(log, sailing.departs - 1)
  by_then = up_to(log, sailing.departs)
  every vehicle: Vehicle {
    times_carried(crossings, vehicle) <= times_checked_in(by_then, vehicle)
      and if is_waiting(vehicle, crossings, before) and layout.has_lane_for(vehicle) {
        any front: Vehicle {
          is_waiting(front, crossings, by_then)
            and layout.has_lane_for_both(vehicle, front)
            and not has_room(deck, front)
        }
      }
  }
}

spec fn is_waiting(vehicle: Vehicle, crossings: [Crossing], log: [Entry]) -> Bool {
  times_carried(crossings, vehicle) < times_checked_in(log, vehicle)
}

pub fn play(layout: Layout, timetable: Timetable, vehicles: [Vehicle]) -> Day {
  // Each vehicle sails or is stranded, just once, and no other vehicle appears.
  claim every vehicle: Vehicle {
    times_carried(result.crossings, vehicle) + result.stranded.count_of(vehicle)
      == vehicles.count_of(vehicle)
  }

  // Each sailing in the timetable is made once, in order, and with its own deck.
  claim result.crossings.size == timetable.sailings.size
  claim every index, crossing in result.crossings {
    crossing.sailing == timetable.sailings[index]
      and follow_plans(crossing.deck, timetable.sailings[index].deck)
  }

  // No vehicle sails before it has arrived and had the time to check in.
  claim every crossing in result.crossings { crossing.has_nobody_early() }

  // No vehicle is kept from a booth or from a ferry without a reason.
  claim every second in 0..=timetable.closes() {
    keeps_moving(up_to(result.log, second), second, layout, vehicles)
  }

  claim every count in 1..=result.crossings.size {
    sails_fairly(result.crossings[..count], result.log, layout)
  }

  // Only the function that's proved to use the right policy and cutoff asks who boards next.
  claim never uses loading.board_next except [Run.load_one_round]

  // The log has the road as blocked just while the queue is longer than the approach.
  claim every second in 0..=timetable.closes() {
    is_right_about_road(up_to(result.log, second), layout)
  }

  claim road_entries_alternate(result.log)

  // Nothing happens after the last sailing, unless a vehicle arrives later than that.
  claim if timetable.outlasts(vehicles) {
    every entry in result.log { entry.at <= timetable.closes() }
  }

  events = Heap.of(known_events(timetable, vehicles), is_earlier)
  var run = Run { terminal: Terminal(layout), timetable, events }
  while not run.events.is_empty() {
    // Each vehicle is still to arrive, in the terminal or aboard a ferry.
    invariant every vehicle: Vehicle { run.times_known(vehicle) == vehicles.count_of(vehicle) }

    invariant run.terminal.has_no_idle_booth() and run.is_done_loading()
    invariant run.has_sailed_fairly()
    invariant is_right_about_road(run.log, layout)
    invariant every second in 0..min(run.now, timetable.closes() + 1) {
      keeps_moving(up_to(run.log, second), second, layout, vehicles)
        and is_right_about_road(up_to(run.log, second), layout)
    }

    proof keeps_moving_until_next_event(run, vehicles)
    proof ends_at_closing(run, vehicles)
    spec before = run
    run.step()
    proof still_sails_fairly(before, run)
  }

  proof keeps_moving_until_next_event(run, vehicles)

  Day { crossings: run.crossings, stranded: run.terminal.waiting(), log: run.log }
}

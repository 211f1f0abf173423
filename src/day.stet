// Plays one day's vehicles through one layout, by an event queue. No random number is drawn here.
part proofs/day

import ./lanes { Lane, LanePlan, empty_lanes, follow_plans, has_room, times_parked }
import ./logbook {
  Entry, booths_in_use, check_ins_due, queue_length, record, road_blocks, road_entries_alternate,
  record_loading, times_arrived, times_called, times_checked_in, up_to,
}
import ./terminal { Layout, Parking, Terminal, is_held_up }
import ./traffic { TypeIndex, Vehicle }
import ./units { Length, Seconds }

// The ferry's ramp is open from `loads_from` until it departs.
pub data Sailing { loads_from: Seconds, departs: Seconds, ferry: Text, deck: List<LanePlan> }
  where loads_from <= departs

pub fn Sailing.can_carry(self, type_index: TypeIndex, length: Length) -> Bool {
  @deck.any(lane => lane.suits(type_index, length))
}

// There's one berth, so a ferry only starts loading once the one before it has left.
pub fn Sailing.can_follow(self, earlier: Sailing) -> Bool {
  earlier.departs <= @loads_from and earlier.departs < @departs
}

// A vehicle is in time for a sailing if it arrives more than `cutoff` before it.
pub data Timetable { sailings: List<Sailing>, cutoff: Seconds }
  where sailings.size > 0, every i in 1..sailings.size { sailings[i].can_follow(sailings[i - 1]) }

// The day ends when the last ferry leaves.
pub fn Timetable.closes(self) -> Seconds { @sailings[@sailings.size - 1].departs }

pub spec fn Timetable.outlasts(self, vehicles: [Vehicle]) -> Bool {
  every vehicle in vehicles { vehicle.arrives <= @closes() }
}

// A sailing, and the vehicles aboard it.
pub data Crossing { sailing: Sailing, deck: List<Lane> }

// `stranded` has the vehicles that were still waiting when the day ended.
pub data Day { crossings: List<Crossing>, stranded: List<Vehicle>, log: List<Entry> }

type Action =
  | finish_check_in(Vehicle)
  | open_ramp(sailing: Size)
  | sail(sailing: Size)
  | arrive(Vehicle)

type Event { at: Seconds, action: Action }

// No two events tie, so the order never depends on the heap. A vehicle whose check-in ends just as
// a ferry leaves can still board it.
fn Event.order(self) -> (Int, Int, Int) {
  match @action {
    :finish_check_in(vehicle) => (@at, 0, vehicle.number)
    :open_ramp(sailing) => (@at, 1, 2 * sailing)
    :sail(sailing) => (@at, 1, 2 * sailing + 1)
    :arrive(vehicle) => (@at, 2, vehicle.number)
  }
}

fn is_earlier(a: Event, b: Event) -> Bool { a.order() < b.order() }

type Run {
  terminal: Terminal,
  timetable: Timetable,
  events: Heap<Event>,
  now: Seconds = 0,
  crossings: List<Crossing> = [],
  is_ramp_open: Bool = false,  // If it is, the last crossing is still loading.
  log: List<Entry> = [],
}
  claim every crossing in @crossings { follow_plans(crossing.deck, crossing.sailing.deck) }

  // Time never runs backward, and each event is due at its proper time.
  claim is_heap(@events.items(), is_earlier)
  claim every event in @events.items() { @now <= event.at and event.is_on_time(@timetable) }

  // The crossings are the timetable's first sailings, and the rest are still to come.
  claim Int(@is_ramp_open) <= @crossings.size <= @timetable.sailings.size
  claim every index, crossing in @crossings { crossing.sailing == @timetable.sailings[index] }
  claim every index: Size {
    times_scheduled(@events.items(), :open_ramp(index))
      == Int(@crossings.size <= index < @timetable.sailings.size)
  }
  claim every index: Size {
    times_scheduled(@events.items(), :sail(index))
      == Int(@crossings.size - Int(@is_ramp_open) <= index < @timetable.sailings.size)
  }
  claim every method {
    @timetable == old @timetable and @terminal.layout == old @terminal.layout
  }
  claim every method {
    every vehicle: Vehicle { @times_known(vehicle) == (old self).times_known(vehicle) }
  }

  // No vehicle is further along than it has had time to get.
  claim every vehicle: Vehicle {
    @terminal.times_queued(vehicle) <= 0 or vehicle.arrives <= @now
  }
  claim every vehicle: Vehicle {
    @terminal.times_ready(vehicle) <= 0 or earliest_ready(vehicle) <= @now
  }
  claim every crossing in @crossings { crossing.has_nobody_early() }

  claim @terminal.has_no_needless_hold()
  claim every crossing in @sailed() { crossing.sailing.departs <= @now }
  claim every method { (old @log).is_prefix_of(@log) }

  // The log agrees with the terminal, and what it says of the past stays as it is.
  claim every entry in @log { entry.at <= @now }
  claim every vehicle: Vehicle { times_arrived(@log, vehicle) <= 0 or vehicle.arrives <= @now }
  claim every vehicle: Vehicle {
    times_arrived(@log, vehicle) == times_called(@log, vehicle) + @terminal.times_queued(vehicle)
  }
  claim every vehicle: Vehicle {
    times_arrived(@log, vehicle)
      == @terminal.times_present(vehicle) + times_carried(@crossings, vehicle)
  }
  claim every vehicle: Vehicle {
    times_checked_in(@log, vehicle)
      == @terminal.times_ready(vehicle) + times_carried(@crossings, vehicle)
  }
  claim booths_in_use(@log) == @terminal.booths_in_use()
  claim queue_length(@log) == @terminal.queue_length
  claim road_entries_alternate(@log)
  claim every method {
    old @now <= @now and every second in 0..@now { up_to(@log, second) == up_to(old @log, second) }
  }

  // Each check-in that has begun is either over, or scheduled to end on time.
  claim every vehicle: Vehicle {
    every second in @now..=@timetable.closes() {
      check_ins_due(@log, vehicle, second)
        == times_checked_in(@log, vehicle) + check_ins_ending(@events.items(), vehicle, second)
    }
  }

pub spec fn times_carried(crossings: [Crossing], vehicle: Vehicle) -> Int {
  crossings.sum(crossing => times_parked(crossing.deck, vehicle))
}

spec fn earliest_ready(vehicle: Vehicle) -> Int { vehicle.arrives + vehicle.check_in }

spec fn Crossing.has_nobody_early(self) -> Bool {
  every vehicle: Vehicle {
    times_parked(@deck, vehicle) <= 0 or earliest_ready(vehicle) <= @sailing.departs
  }
}

// What the log shows when a second is over. Nobody is kept from checking in without a reason.
spec fn keeps_moving(log: [Entry], second: Int, layout: Layout, vehicles: [Vehicle]) -> Bool {
  booths_in_use(log) <= layout.booths and every vehicle: Vehicle {
    arrived = times_arrived(log, vehicle)
    called = times_called(log, vehicle)

    // A vehicle arrives just when it's due.
    arrived == (if vehicle.arrives <= second { vehicles.count_of(vehicle) } else { 0 })
      // It only queues while every booth is in use.
      and (called == arrived or (called < arrived and booths_in_use(log) == layout.booths))
      // Its check-in takes its own check-in time, no more and no less.
      and times_checked_in(log, vehicle) == check_ins_due(log, vehicle, second)
  }
}

pub spec fn is_right_about_road(log: [Entry], layout: Layout) -> Bool {
  road_blocks(log) == Int(queue_length(log) > layout.approach)
}

// The last of these crossings only takes vehicles that have checked in. It only leaves one of those
// behind if the layout has no lane for it, or if the deck has no room for a vehicle that's waiting
// too and may be in front of it. That may be the vehicle itself.
spec fn sails_fairly(crossings: [Crossing], log: [Entry], layout: Layout) -> Bool {
  Crossing { sailing, deck } = crossings.last() else return true
  before = up_to(log, sailing.departs - 1)
  by_then = up_to(log, sailing.departs)
  every vehicle: Vehicle {
    times_carried(crossings, vehicle) <= times_checked_in(by_then, vehicle)
      and if is_waiting(vehicle, crossings, before) and layout.has_lane_for(vehicle) {
        any front: Vehicle {
          is_waiting(front, crossings, by_then)
            and layout.has_lane_for_both(vehicle, front)
            and not has_room(deck, front)
        }
      }
  }
}

spec fn is_waiting(vehicle: Vehicle, crossings: [Crossing], log: [Entry]) -> Bool {
  times_carried(crossings, vehicle) < times_checked_in(log, vehicle)
}

pub fn play(layout: Layout, timetable: Timetable, vehicles: [Vehicle]) -> Day {
  // Each vehicle sails or is stranded, just once, and no other vehicle appears.
  claim every vehicle: Vehicle {
    times_carried(result.crossings, vehicle) + result.stranded.count_of(vehicle)
      == vehicles.count_of(vehicle)
  }

  // Each sailing in the timetable is made once, in order, and with its own deck.
  claim result.crossings.size == timetable.sailings.size
  claim every index, crossing in result.crossings {
    crossing.sailing == timetable.sailings[index]
      and follow_plans(crossing.deck, timetable.sailings[index].deck)
  }

  // No vehicle sails before it has arrived and had the time to check in.
  claim every crossing in result.crossings { crossing.has_nobody_early() }

  claim every second in 0..=timetable.closes() {
    keeps_moving(up_to(result.log, second), second, layout, vehicles)
  }

  claim every count in 1..=result.crossings.size {
    sails_fairly(result.crossings[..count], result.log, layout)
  }

  // The log has the road as blocked just while the queue is longer than the approach.
  claim every second in 0..=timetable.closes() {
    is_right_about_road(up_to(result.log, second), layout)
  }

  claim road_entries_alternate(result.log)

  // Nothing happens after the last sailing, unless a vehicle arrives later than that.
  claim if timetable.outlasts(vehicles) {
    every entry in result.log { entry.at <= timetable.closes() }
  }

  events = Heap.of(known_events(timetable, vehicles), is_earlier)
  var run = Run { terminal: Terminal(layout), timetable, events }
  while not run.events.is_empty() {
    invariant run.timetable == timetable and run.terminal.layout == layout
    invariant run.terminal.has_no_idle_booth() and run.is_done_loading()
    invariant run.has_sailed_fairly()
    invariant if timetable.outlasts(vehicles) { run.now <= timetable.closes() }
    invariant is_right_about_road(run.log, layout)
    invariant every second in 0..min(run.now, timetable.closes() + 1) {
      keeps_moving(up_to(run.log, second), second, layout, vehicles)
        and is_right_about_road(up_to(run.log, second), layout)
    }

    invariant every vehicle: Vehicle { run.times_known(vehicle) == vehicles.count_of(vehicle) }

    proof keeps_moving_until_next_event(run, vehicles)
    proof ends_at_closing(run, vehicles)
    spec before = run
    run.step()
    proof still_sails_fairly(before, run)
  }

  proof keeps_moving_until_next_event(run, vehicles)

  Day { crossings: run.crossings, stranded: run.terminal.waiting(), log: run.log }
}

// Returns the events that are known before the day begins.
fn known_events(timetable: Timetable, vehicles: [Vehicle]) -> List<Event> {
  claim every event in result {
    event.is_on_time(timetable) and event.action is not :finish_check_in(_)
  }

  claim every vehicle: Vehicle {
    times_scheduled(result, :arrive(vehicle)) == vehicles.count_of(vehicle)
  }

  claim every index: Size {
    times_scheduled(result, :open_ramp(index)) == Int(index < timetable.sailings.size)
      and times_scheduled(result, :sail(index)) == Int(index < timetable.sailings.size)
  }

  var events = vehicles.map(vehicle => Event { at: vehicle.arrives, action: :arrive(vehicle) })
  for index, sailing in timetable.sailings {
    events.push(Event { at: sailing.loads_from, action: :open_ramp(index) })
    events.push(Event { at: sailing.departs, action: :sail(index) })
  }

  events
}

// Plays the next event, and all that follows from it at once.
fn Run.step(edit self) {
  require not @events.is_empty()
  proved require is_right_about_road(@log, @terminal.layout)
  claim is_right_about_road(@log, @terminal.layout)
  claim every event in old @events.items() { @now <= event.at }
  claim any event in old @events.items() { @now == event.at }
  claim @has_sailed_in_step(old self)
  claim @terminal.has_no_idle_booth() and @is_done_loading()

  was_blocking = @terminal.blocks_road()
  @handle_next_event()
  if @is_ramp_open { @load_ferry() }
  @fill_booths()
  if @terminal.blocks_road() != was_blocking {
    record(edit @log, @now, if was_blocking { :road_cleared } else { :road_blocked })
  }
}

fn Run.handle_next_event(edit self) {
  require not @events.is_empty()
  claim every event in old @events.items() { @now <= event.at }
  claim any event in old @events.items() { @now == event.at }
  claim @has_sailed_in_step(old self)
  claim road_blocks(@log) == road_blocks(old @log)

  event = @events.pop(is_earlier) else panic("there's an event")
  proof ferries_keep_order(old self, event)
  @now = event.at
  match event.action {
    :arrive(vehicle) => {
      @terminal.join_queue(vehicle)
      record(edit @log, @now, :arrived(vehicle))
    }
    :finish_check_in(vehicle) => match @terminal.finish_check_in(vehicle) {
      some(lane) => record(edit @log, @now, :parked(Parking { vehicle, lane }))
      none => record(edit @log, @now, :held(vehicle))
    }
    :open_ramp(index) => {
      sailing = @timetable.sailings[index]
      @crossings.push(Crossing { sailing, deck: empty_lanes(sailing.deck) })
      @is_ramp_open = true
      record(edit @log, @now, :began_loading(index))
    }
    :sail(index) => {
      @is_ramp_open = false
      record(edit @log, @now, :sailed(index))
    }
  }
}

// Boarding makes room for vehicles that are held at the booths, which may then board in turn.
fn Run.load_ferry(edit self) {
  require @is_ramp_open
  claim identical(@sailed(), (old self).sailed())
  claim @is_done_loading()
  claim road_blocks(@log) == road_blocks(old @log)

  while @load_one_round() {}
}

// Returns whether any vehicle boarded.
fn Run.load_one_round(edit self) -> Bool {
  require @is_ramp_open
  claim identical(@sailed(), (old self).sailed())
  claim result or @is_done_loading()
  claim road_blocks(@log) == road_blocks(old @log)

  proof ferry_is_still_here(self)
  boarded = @terminal.load(edit @crossings[@crossings.size - 1].deck)
  if boarded.is_empty() { return false }
  record_loading(edit @log, @now, boarded, @terminal.release_held())
  true
}

fn Run.fill_booths(edit self) {
  claim @terminal.has_no_idle_booth()
  claim road_blocks(@log) == road_blocks(old @log)

  while @call_to_booth() {}
}

// Returns whether there was both a free booth and a vehicle to call to it.
fn Run.call_to_booth(edit self) -> Bool {
  claim result or @terminal.has_no_idle_booth()
  claim road_blocks(@log) == road_blocks(old @log)

  vehicle = @terminal.start_check_in() else return false
  record(edit @log, @now, :reached_booth(vehicle))

  // A check-in that the end of the day cuts short leaves its vehicle stranded at the booth.
  ends = @now + vehicle.check_in
  if ends <= @timetable.closes() {
    @events.push(Event { at: ends, action: :finish_check_in(vehicle) }, is_earlier)
  }

  true
}

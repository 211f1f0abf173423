// The event queue that `play` runs, and the state of a day that's under way.
part of day

type Action =
  | finish_check_in(Vehicle)
  | open_ramp(sailing: Size)
  | sail(sailing: Size)
  | arrive(Vehicle)

type Event { at: Seconds, action: Action }

// No two events tie, so the order never depends on the heap. A vehicle whose check-in ends just as
// a ferry leaves can still board it.
fn Event.order(self) -> (Int, Int, Int) {
  match @action {
    :finish_check_in(vehicle) => (@at, 0, vehicle.number)
    :open_ramp(sailing) => (@at, 1, 2 * sailing)
    :sail(sailing) => (@at, 1, 2 * sailing + 1)
    :arrive(vehicle) => (@at, 2, vehicle.number)
  }
}

fn is_earlier(a: Event, b: Event) -> Bool { a.order() < b.order() }

// Returns the events that are known before the day begins.
fn known_events(timetable: Timetable, vehicles: [Vehicle]) -> List<Event> {
  claim every event in result {
    event.is_on_time(timetable) and event.action is not :finish_check_in(_)
  }

  claim every vehicle: Vehicle {
    times_scheduled(result, :arrive(vehicle)) == vehicles.count_of(vehicle)
  }

  claim every index: Size {
    times_scheduled(result, :open_ramp(index)) == Int(index < timetable.sailings.size)
      and times_scheduled(result, :sail(index)) == Int(index < timetable.sailings.size)
  }

  var events = vehicles.map(vehicle => Event { at: vehicle.arrives, action: :arrive(vehicle) })
  for index, sailing in timetable.sailings {
    events.push(Event { at: sailing.loads_from, action: :open_ramp(index) })
    events.push(Event { at: sailing.departs, action: :sail(index) })
  }

  events
}

type Run {
  terminal: Terminal,
  timetable: Timetable,
  events: Heap<Event>,
  now: Seconds = 0,
  crossings: List<Crossing> = [],
  is_ramp_open: Bool = false,  // If it is, the last crossing is still loading.
  log: List<Entry> = [],
}
  claim every method {
    @timetable == old @timetable and @terminal.layout == old @terminal.layout
  }

  // No vehicle is lost or doubled on its way from the event queue to a ferry.
  claim every method {
    every vehicle: Vehicle { @times_known(vehicle) == (old self).times_known(vehicle) }
  }

  // Time never runs backward, and what the log says of the past stays as it is.
  claim every method { old @now <= @now and (old @log).is_prefix_of(@log) }
  claim every method {
    every second in 0..@now { up_to(@log, second) == up_to(old @log, second) }
  }
  claim every entry in @log { entry.at <= @now }
  claim every crossing in @sailed() { crossing.sailing.departs <= @now }

  // Each event is due at its proper time.
  claim is_heap(@events.items(), is_earlier)
  claim every event in @events.items() { @now <= event.at and event.is_on_time(@timetable) }

  // The crossings are the timetable's first sailings, and the rest are still to come.
  claim Int(@is_ramp_open) <= @crossings.size <= @timetable.sailings.size
  claim every index, crossing in @crossings { crossing.sailing == @timetable.sailings[index] }
  claim every crossing in @crossings { follow_plans(crossing.deck, crossing.sailing.deck) }
  claim every index: Size {
    times_scheduled(@events.items(), :open_ramp(index))
      == Int(@crossings.size <= index < @timetable.sailings.size)
  }
  claim every index: Size {
    times_scheduled(@events.items(), :sail(index))
      == Int(@crossings.size - Int(@is_ramp_open) <= index < @timetable.sailings.size)
  }

  // No vehicle is further along than it has had time to get.
  claim every vehicle: Vehicle {
    @terminal.times_queued(vehicle) <= 0 or vehicle.arrives <= @now
  }
  claim every vehicle: Vehicle {
    @terminal.times_ready(vehicle) <= 0 or earliest_ready(vehicle) <= @now
  }
  claim every crossing in @crossings { crossing.has_nobody_early() }

  // Nobody blocks a booth while a lane has room for them.
  claim @terminal.has_no_needless_hold()

  // The log agrees with the terminal.
  claim every vehicle: Vehicle { times_arrived(@log, vehicle) <= 0 or vehicle.arrives <= @now }
  claim every vehicle: Vehicle {
    times_arrived(@log, vehicle) == times_called(@log, vehicle) + @terminal.times_queued(vehicle)
  }
  claim every vehicle: Vehicle {
    times_arrived(@log, vehicle)
      == @terminal.times_present(vehicle) + times_carried(@crossings, vehicle)
  }
  claim every vehicle: Vehicle {
    times_checked_in(@log, vehicle)
      == @terminal.times_ready(vehicle) + times_carried(@crossings, vehicle)
  }
  claim booths_in_use(@log) == @terminal.booths_in_use()
  claim queue_length(@log) == @terminal.queue_length
  claim road_entries_alternate(@log)

  // Each check-in that has begun is either over, or scheduled to end on time.
  claim every vehicle: Vehicle {
    every second in @now..=@timetable.closes() {
      check_ins_due(@log, vehicle, second)
        == times_checked_in(@log, vehicle) + check_ins_ending(@events.items(), vehicle, second)
    }
  }

// Plays the next event, and all that follows from it at once.
fn Run.step(edit self) {
  require not @events.is_empty()
  proved require is_right_about_road(@log, @terminal.layout)
  claim is_right_about_road(@log, @terminal.layout)
  claim every event in old @events.items() { @now <= event.at }
  claim any event in old @events.items() { @now == event.at }
  claim @has_sailed_in_step(old self)
  claim @terminal.has_no_idle_booth() and @is_done_loading()

  was_blocking = @terminal.blocks_road()
  @handle_next_event()
  if @is_ramp_open { @load_ferry() }
  @fill_booths()
  if @terminal.blocks_road() != was_blocking {
    record(edit @log, @now, if was_blocking { :road_cleared } else { :road_blocked })
  }
}

fn Run.handle_next_event(edit self) {
  require not @events.is_empty()
  claim every event in old @events.items() { @now <= event.at }
  claim any event in old @events.items() { @now == event.at }
  claim @has_sailed_in_step(old self)
  claim road_blocks(@log) == road_blocks(old @log)

  event = @events.pop(is_earlier) else panic("there's an event")
  proof ferries_keep_order(old self, event)
  @now = event.at
  match event.action {
    :arrive(vehicle) => {
      @terminal.join_queue(vehicle)
      record(edit @log, @now, :arrived(vehicle))
    }
    :finish_check_in(vehicle) => match @terminal.finish_check_in(vehicle) {
      some(lane) => record(edit @log, @now, :parked(Parking { vehicle, lane }))
      none => record(edit @log, @now, :held(vehicle))
    }
    :open_ramp(index) => {
      sailing = @timetable.sailings[index]
      @crossings.push(Crossing { sailing, deck: empty_lanes(sailing.deck) })
      @is_ramp_open = true
      record(edit @log, @now, :began_loading(index))
    }
    :sail(index) => {
      @is_ramp_open = false
      record(edit @log, @now, :sailed(index))
    }
  }
}

// Boarding makes room for vehicles that are held at the booths, which may then board in turn.
fn Run.load_ferry(edit self) {
  require @is_ramp_open
  claim identical(@sailed(), (old self).sailed())
  claim @is_done_loading()
  claim road_blocks(@log) == road_blocks(old @log)

  while @load_one_round() {}
}

// Returns whether any vehicle boarded.
fn Run.load_one_round(edit self) -> Bool {
  require @is_ramp_open
  claim identical(@sailed(), (old self).sailed())
  claim result or @is_done_loading()
  claim road_blocks(@log) == road_blocks(old @log)

  // Each vehicle is chosen by the layout's policy, and by the cutoff of the ferry that's loading.
  claim before loading.board_next(_, _, policy, late_from) {
    policy == old @terminal.layout.loading
      and (old @crossings).last() is some(crossing)
      and crossing.sailing.departs - late_from == old @timetable.cutoff
  }

  proof ferry_is_still_here(self)
  late_from = @timetable.late_from(@crossings[@crossings.size - 1].sailing)
  moves = @terminal.load(edit @crossings[@crossings.size - 1].deck, late_from)

  // Whoever boarded had checked in by now. Saying so here keeps the proof quick.
  prove @crossings[@crossings.size - 1].has_nobody_early()
  if moves.is_empty() { return false }
  record_loading(edit @log, @now, moves + @terminal.release_held())
  true
}

fn Run.fill_booths(edit self) {
  claim @terminal.has_no_idle_booth()
  claim road_blocks(@log) == road_blocks(old @log)

  while @call_to_booth() {}
}

// Returns whether there was both a free booth and a vehicle to call to it.
fn Run.call_to_booth(edit self) -> Bool {
  claim result or @terminal.has_no_idle_booth()
  claim road_blocks(@log) == road_blocks(old @log)

  vehicle = @terminal.start_check_in() else return false
  record(edit @log, @now, :reached_booth(vehicle))

  // A check-in that the end of the day cuts short leaves its vehicle stranded at the booth.
  ends = @now + vehicle.check_in
  if ends <= @timetable.closes() {
    @events.push(Event { at: ends, action: :finish_check_in(vehicle) }, is_earlier)
  }

  true
}

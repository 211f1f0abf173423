// Terms and lemmas that the proof of `play` uses along the way. None of this is built.
part of day

spec fn times_scheduled(events: [Event], action: Action) -> Int {
  events.count(event => event.action == action)
}

spec fn check_ins_ending(events: [Event], vehicle: Vehicle, second: Int) -> Int {
  events.count(event => event.action == :finish_check_in(vehicle) and event.at <= second)
}

spec fn Event.is_on_time(self, timetable: Timetable) -> Bool {
  match @action {
    :finish_check_in(vehicle) => earliest_ready(vehicle) <= @at <= timetable.closes()
    :open_ramp(index) =>
      index < timetable.sailings.size and @at == timetable.sailings[index].loads_from
    :sail(index) => index < timetable.sailings.size and @at == timetable.sailings[index].departs
    :arrive(vehicle) => @at == vehicle.arrives
  }
}

spec fn Run.times_known(self, vehicle: Vehicle) -> Int {
  times_scheduled(@events.items(), :arrive(vehicle))
    + @terminal.times_present(vehicle)
    + times_carried(@crossings, vehicle)
}

spec fn Run.sailed(self) -> [Crossing] {
  @crossings[..max(@crossings.size - Int(@is_ramp_open), 0)]
}

spec fn Run.is_done_loading(self) -> Bool {
  if @is_ramp_open and @crossings.last() is some(crossing) {
    @terminal.is_done_loading(crossing.deck)
  } else {
    true
  }
}

spec fn Run.has_sailed_fairly(self) -> Bool {
  every count in 1..=@sailed().size { sails_fairly(@sailed()[..count], @log, @terminal.layout) }
}

// Either no ferry has left since then, or the one that was loading has left just as it was.
spec fn Run.has_sailed_in_step(self, before: Run) -> Bool {
  identical(@sailed(), before.sailed())
    or (before.is_ramp_open and identical(@sailed(), before.crossings))
}

proof fn berth_is_free(timetable: Timetable, earlier: Int, later: Int) {
  require 0 <= earlier < later < timetable.sailings.size
  decreases later
  claim timetable.sailings[earlier].departs <= timetable.sailings[later].loads_from

  if earlier < later - 1 { berth_is_free(timetable, earlier, later - 1) }
}

pub proof fn departures_are_in_order(timetable: Timetable) {
  claim every later in 0..timetable.sailings.size {
    every earlier in 0..later {
      timetable.sailings[earlier].departs <= timetable.sailings[later].departs
    }
  }
}

// A ramp only opens for the next sailing, once the berth is free, and only that ferry sails.
proof fn ferries_keep_order(run: Run, next: Event) {
  require run.events.items().has(next)
  require every event in run.events.items() { not is_earlier(event, next) }
  claim if next.action is :open_ramp(index) { index == run.crossings.size and not run.is_ramp_open }
  claim if next.action is :sail(index) { index == run.crossings.size - 1 and run.is_ramp_open }

  last = run.crossings.size - 1
  if next.action is :open_ramp(index) | :sail(index) {
    prove times_scheduled(run.events.items(), next.action) > 0
    if run.is_ramp_open {
      prove times_scheduled(run.events.items(), :sail(last)) > 0
      if last < index { berth_is_free(run.timetable, last, index) }
    } else {
      prove times_scheduled(run.events.items(), :open_ramp(last + 1)) > 0
      if last + 1 < index { berth_is_free(run.timetable, last + 1, index) }
    }
  }
}

proof fn ferry_is_still_here(run: Run) {
  require run.is_ramp_open
  claim run.now <= run.crossings[run.crossings.size - 1].sailing.departs
}

// Nothing changes between events, so the log stands as it is for each of those seconds.
proof fn keeps_moving_until_next_event(run: Run, vehicles: [Vehicle]) {
  require run.terminal.has_no_idle_booth()
  require every vehicle: Vehicle { run.times_known(vehicle) == vehicles.count_of(vehicle) }
  claim every second in run.now..=run.timetable.closes() {
    if every event in run.events.items() { second < event.at } {
      keeps_moving(up_to(run.log, second), second, run.terminal.layout, vehicles)
        and up_to(run.log, second) == run.log
    }
  } by {
    keeps_moving_at(run, vehicles, second)
  }
}

proof fn keeps_moving_at(run: Run, vehicles: [Vehicle], second: Int) {
  require run.terminal.has_no_idle_booth()
  require every vehicle: Vehicle { run.times_known(vehicle) == vehicles.count_of(vehicle) }
  require run.now <= second <= run.timetable.closes()
  require every event in run.events.items() { second < event.at }
  claim up_to(run.log, second) == run.log
  claim keeps_moving(run.log, second, run.terminal.layout, vehicles)

  prove every vehicle: Vehicle { check_ins_ending(run.events.items(), vehicle, second) == 0 }
  prove every vehicle: Vehicle {
    vehicle.arrives > second or times_scheduled(run.events.items(), :arrive(vehicle)) == 0
  }
}

proof fn may_sail_now(run: Run) {
  require run.is_ramp_open, run.is_done_loading()
  claim sails_fairly(run.crossings, run.log, run.terminal.layout)

  ferry_is_still_here(run)
  Crossing { sailing, deck } = run.crossings[run.crossings.size - 1]
  prove up_to(run.log, sailing.departs) == run.log
  prove every vehicle: Vehicle {
    times_checked_in(up_to(run.log, sailing.departs - 1), vehicle)
      <= times_checked_in(run.log, vehicle)
  }

  prove every vehicle: Vehicle {
    if run.terminal.times_ready(vehicle) > 0 and run.terminal.layout.has_lane_for(vehicle) {
      any front: Vehicle {
        run.terminal.times_ready(front) > 0
          and run.terminal.layout.has_lane_for_both(vehicle, front)
          and not has_room(deck, front)
      }
    }
  } by {
    is_held_up(run.terminal, deck, vehicle)
  }
}

// What's logged once a ferry has left doesn't change whether it left fairly.
proof fn stays_fair(crossings: [Crossing], log: [Entry], later: [Entry], layout: Layout) {
  require crossings.size > 0, sails_fairly(crossings, log, layout), log.is_prefix_of(later)
  require every second in 0..crossings[crossings.size - 1].sailing.departs {
    up_to(later, second) == up_to(log, second)
  }

  claim sails_fairly(crossings, later, layout)

  departs = crossings[crossings.size - 1].sailing.departs
  prove every vehicle: Vehicle {
    times_checked_in(up_to(log, departs), vehicle)
      <= times_checked_in(up_to(later, departs), vehicle)
  }
}

proof fn still_sails_fairly(before: Run, run: Run) {
  require before.has_sailed_fairly(), before.is_done_loading(), run.has_sailed_in_step(before)
  require run.terminal.layout == before.terminal.layout, before.log.is_prefix_of(run.log)
  require every second in 0..run.now { up_to(run.log, second) == up_to(before.log, second) }
  claim run.has_sailed_fairly()

  if before.is_ramp_open { may_sail_now(before) }
  prove every count in 1..=run.sailed().size {
    sails_fairly(run.sailed()[..count], run.log, run.terminal.layout)
  } by {
    stays_fair(run.sailed()[..count], before.log, run.log, run.terminal.layout)
  }
}

proof fn ends_at_closing(run: Run, vehicles: [Vehicle]) {
  require every vehicle: Vehicle { run.times_known(vehicle) == vehicles.count_of(vehicle) }
  claim if run.timetable.outlasts(vehicles) {
    every event in run.events.items() { event.at <= run.timetable.closes() }
  }

  prove every event in run.events.items() {
    if event.action is :arrive(vehicle) { vehicles.has(vehicle) }
  }
}

// Terms and lemmas that the proof of `play` uses along the way. None of this is built.
part of day

spec fn times_scheduled(events: [Event], action: Action) -> Int {
  events.count(event => event.action == action)
}

spec fn check_ins_ending(events: [Event], vehicle: Vehicle, second: Int) -> Int {
  events.count(event => event.action == :finish_check_in(vehicle) and event.at <= second)
}

spec fn Event.is_on_time(self, timetable: Timetable) -> Bool {
  match @action {
    :finish_check_in(vehicle) => earliest_ready(vehicle) <= @at
    :open_ramp(index) =>
      index < timetable.sailings.size and @at == timetable.sailings[index].loads_from
    :sail(index) => index < timetable.sailings.size and @at == timetable.sailings[index].departs
    :arrive(vehicle) => @at == vehicle.arrives
  }
}

spec fn Run.times_known(self, vehicle: Vehicle) -> Int {
  times_scheduled(@events.items(), :arrive(vehicle))
    + @terminal.times_present(vehicle)
    + times_carried(@crossings, vehicle)
}

proof fn berth_is_free(timetable: Timetable, earlier: Int, later: Int) {
  require 0 <= earlier < later < timetable.sailings.size
  decreases later
  claim timetable.sailings[earlier].departs <= timetable.sailings[later].loads_from

  if earlier < later - 1 { berth_is_free(timetable, earlier, later - 1) }
}

// A ramp only opens for the next sailing, once the berth is free, and only that ferry sails.
proof fn ferries_keep_order(run: Run, next: Event) {
  require run.events.items().has(next)
  require every event in run.events.items() { not is_earlier(event, next) }
  claim if next.action is :open_ramp(index) { index == run.crossings.size and not run.is_ramp_open }
  claim if next.action is :sail(index) { index == run.crossings.size - 1 and run.is_ramp_open }

  last = run.crossings.size - 1
  if next.action is :open_ramp(index) | :sail(index) {
    prove times_scheduled(run.events.items(), next.action) > 0
    if run.is_ramp_open {
      prove times_scheduled(run.events.items(), :sail(last)) > 0
      if last < index { berth_is_free(run.timetable, last, index) }
    } else {
      prove times_scheduled(run.events.items(), :open_ramp(last + 1)) > 0
      if last + 1 < index { berth_is_free(run.timetable, last + 1, index) }
    }
  }
}

proof fn ferry_is_still_here(run: Run) {
  require run.is_ramp_open
  claim run.now <= run.crossings[run.crossings.size - 1].sailing.departs

  prove times_scheduled(run.events.items(), :sail(run.crossings.size - 1)) > 0
}

// Nothing changes between events, so the log stands as it is for each of those seconds.
proof fn keeps_moving_until_next_event(run: Run, vehicles: [Vehicle]) {
  require run.terminal.has_no_idle_booth()
  require every vehicle: Vehicle { run.times_known(vehicle) == vehicles.count_of(vehicle) }
  claim every second in run.now..=run.timetable.closes() {
    if every event in run.events.items() { second < event.at } {
      keeps_moving(up_to(run.log, second), second, run.terminal.layout, vehicles)
    }
  } by {
    keeps_moving_at(run, vehicles, second)
  }
}

proof fn keeps_moving_at(run: Run, vehicles: [Vehicle], second: Int) {
  require run.terminal.has_no_idle_booth()
  require every vehicle: Vehicle { run.times_known(vehicle) == vehicles.count_of(vehicle) }
  require run.now <= second <= run.timetable.closes()
  require every event in run.events.items() { second < event.at }
  claim keeps_moving(up_to(run.log, second), second, run.terminal.layout, vehicles)

  prove up_to(run.log, second) == run.log
  prove every vehicle: Vehicle { check_ins_ending(run.events.items(), vehicle, second) == 0 }
  prove every vehicle: Vehicle {
    vehicle.arrives > second or times_scheduled(run.events.items(), :arrive(vehicle)) == 0
  }
}

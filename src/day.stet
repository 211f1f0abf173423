// Plays one day's vehicles through one layout, by an event queue. No random number is drawn here.
import ./lanes { Lane, LanePlan, empty_lanes, follow_plans, times_parked }
import ./loading { Boarding }
import ./terminal { Layout, Parking, Terminal }
import ./traffic { TypeIndex, Vehicle }
import ./units { Length, Seconds }

// The ferry's ramp is open from `loads_from` until it departs.
pub data Sailing { loads_from: Seconds, departs: Seconds, ferry: Text, deck: List<LanePlan> }
  where loads_from <= departs

pub fn Sailing.can_carry(self, type_index: TypeIndex, length: Length) -> Bool {
  @deck.any(lane => lane.suits(type_index, length))
}

// There's one berth, so a ferry only starts loading once the one before it has left.
pub fn Sailing.can_follow(self, earlier: Sailing) -> Bool {
  earlier.departs <= @loads_from and earlier.departs < @departs
}

// A vehicle is in time for a sailing if it arrives more than `cutoff` before it.
pub data Timetable { sailings: List<Sailing>, cutoff: Seconds }
  where sailings.size > 0, every i in 1..sailings.size { sailings[i].can_follow(sailings[i - 1]) }

// The day ends when the last ferry leaves.
pub fn Timetable.closes(self) -> Seconds { @sailings[@sailings.size - 1].departs }

// A sailing, and the vehicles aboard it.
pub data Crossing { sailing: Sailing, deck: List<Lane> }

pub type Happening =
  | arrived(Vehicle)
  | reached_booth(Vehicle)
  | held(Vehicle)
  | parked(Parking)
  | released(Parking)  // It was held at a booth, and has now parked.
  | began_loading(crossing: Size)
  | boarded(Boarding)
  | sailed(crossing: Size)
  | road_blocked
  | road_cleared

pub data Entry { at: Seconds, happening: Happening }

// `stranded` has the vehicles that were still waiting when the day ended.
pub data Day { crossings: List<Crossing>, stranded: List<Vehicle>, log: List<Entry> }

type Action = finish_check_in(Vehicle) | open_ramp(Sailing) | sail(Sailing) | arrive(Vehicle)
type Event { at: Seconds, action: Action }

// No two events tie, so the order never depends on the heap. A vehicle whose check-in ends just as
// a ferry leaves can still board it.
fn Event.order(self) -> (Int, Int, Int) {
  match @action {
    :finish_check_in(vehicle) => (@at, 0, vehicle.number)
    :open_ramp(sailing) => (@at, 1, 2 * sailing.departs)
    :sail(sailing) => (@at, 1, 2 * sailing.departs + 1)
    :arrive(vehicle) => (@at, 2, vehicle.number)
  }
}

fn is_earlier(a: Event, b: Event) -> Bool { a.order() < b.order() }

type Run {
  terminal: Terminal,
  events: Heap<Event>,
  closes: Seconds,
  crossings: List<Crossing> = [],
  is_ramp_open: Bool = false,  // If it is, the last crossing is still loading.
  log: List<Entry> = [],
}
  claim every crossing in @crossings { follow_plans(crossing.deck, crossing.sailing.deck) }

spec fn times_carried(crossings: [Crossing], vehicle: Vehicle) -> Int {
  crossings.sum(crossing => times_parked(crossing.deck, vehicle))
}

spec fn times_due(events: [Event], vehicle: Vehicle) -> Int {
  events.count(event => event.action is :arrive(due) and due == vehicle)
}

spec fn Run.times_known(self, vehicle: Vehicle) -> Int {
  times_due(@events.items(), vehicle)
    + @terminal.times_present(vehicle)
    + times_carried(@crossings, vehicle)
}

pub fn play(layout: Layout, timetable: Timetable, vehicles: [Vehicle]) -> Day {
  // Each vehicle sails or is stranded, just once, and no other vehicle appears.
  claim every vehicle: Vehicle {
    times_carried(result.crossings, vehicle) + result.stranded.count_of(vehicle)
      == vehicles.count_of(vehicle)
  }

  claim every crossing in result.crossings { follow_plans(crossing.deck, crossing.sailing.deck) }

  events = Heap.of(known_events(timetable, vehicles), is_earlier)
  var run = Run { terminal: Terminal(layout), events, closes: timetable.closes() }
  while run.events.pop(is_earlier) is some(event) {
    invariant every vehicle: Vehicle { run.times_known(vehicle) == vehicles.count_of(vehicle) }

    run.handle(event)
  }

  Day { crossings: run.crossings, stranded: run.terminal.waiting(), log: run.log }
}

// Returns the events that are known before the day begins.
fn known_events(timetable: Timetable, vehicles: [Vehicle]) -> List<Event> {
  claim every vehicle: Vehicle { times_due(result, vehicle) == vehicles.count_of(vehicle) }

  timetable.sailings.map(sailing => Event { at: sailing.loads_from, action: :open_ramp(sailing) })
    + timetable.sailings.map(sailing => Event { at: sailing.departs, action: :sail(sailing) })
    + vehicles.map(vehicle => Event { at: vehicle.arrives, action: :arrive(vehicle) })
}

fn Run.handle(edit self, event: Event) {
  claim every vehicle: Vehicle {
    @times_known(vehicle) == (old self).times_known(vehicle) + times_due([event], vehicle)
  }

  now = event.at
  was_blocking = @terminal.blocks_road()
  match event.action {
    :arrive(vehicle) => {
      @terminal.join_queue(vehicle)
      @record(now, :arrived(vehicle))
    }
    :finish_check_in(vehicle) => match @terminal.finish_check_in(vehicle) {
      some(lane) => @record(now, :parked(Parking { vehicle, lane }))
      none => @record(now, :held(vehicle))
    }
    :open_ramp(sailing) => {
      @crossings.push(Crossing { sailing, deck: empty_lanes(sailing.deck) })
      @is_ramp_open = true
      @record(now, :began_loading(@crossings.size - 1))
    }
    :sail(_) => {
      @is_ramp_open = false
      @record(now, :sailed(@crossings.size - 1))
    }
  }

  if @is_ramp_open { @load_ferry(now) }
  @fill_booths(now)
  if @terminal.blocks_road() != was_blocking {
    @record(now, if was_blocking { :road_cleared } else { :road_blocked })
  }
}

// Boarding makes room for vehicles that are held at the booths, which may then board in turn.
fn Run.load_ferry(edit self, now: Seconds) {
  claim every vehicle: Vehicle { @times_known(vehicle) == (old self).times_known(vehicle) }

  loop {
    boardings = @terminal.load(edit @crossings[@crossings.size - 1].deck)
    if boardings.is_empty() { return }
    for boarding in boardings { @record(now, :boarded(boarding)) }
    for parking in @terminal.release_held() { @record(now, :released(parking)) }
  }
}

fn Run.fill_booths(edit self, now: Seconds) {
  claim every vehicle: Vehicle { @times_known(vehicle) == (old self).times_known(vehicle) }

  while @terminal.start_check_in() is some(vehicle) {
    @record(now, :reached_booth(vehicle))

    // A check-in that the end of the day cuts short leaves its vehicle stranded at the booth.
    ends = now + vehicle.check_in
    if ends <= @closes {
      @events.push(Event { at: ends, action: :finish_check_in(vehicle) }, is_earlier)
    }
  }
}

fn Run.record(edit self, at: Seconds, happening: Happening) { @log.push(Entry { at, happening }) }

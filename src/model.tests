// Compares the event queue with a slow model, which steps through the day a second at a time and
// shares none of its code. The worlds are tiny, so that lanes fill and events tie.
import random { Rng }
import ./day { Sailing, Timetable, play }
import ./lane_use { LaneUse, measure_lanes }
import ./lanes { LanePlan }
import ./loading { Policy }
import ./reasons { Tally, tally_sailings }
import ./scores { Score, score }
import ./terminal { Layout }
import ./traffic { Vehicle }
import ./units { Meters }

// Lanes may also take types 3 and 4, which never come.
const types_that_come: List<Size> = [0, 1, 2]

fn length_of(vehicles: [Vehicle]) -> Meters { vehicles.sum(vehicle => Meters(vehicle.length)) }

fn lane_for(
  vehicle: Vehicle,
  plans: [LanePlan],
  lanes: [List<Vehicle>],
  saved: [Size] = [],
) -> Size? {
  for type_count in 1..=3 {
    for index, plan in plans {
      if saved.has(index) { continue }
      has_room = length_of(lanes[index]) + vehicle.length <= plan.length
      counted = types_that_come.count(type_index => plan.takes.has(type_index))
      if counted == type_count and plan.takes.has(vehicle.type_index) and has_room { return index }
    }
  }

  none
}

type Model {
  layout: Layout,
  cutoff: Int,
  yard: List<List<Vehicle>>,
  lanes: List<LaneUse>,
  queue: List<Vehicle> = [],
  booths: List<(Vehicle, Int)> = [],  // Each with the time that its check-in ends.
  held: List<Vehicle> = [],
  decks: List<List<List<Vehicle>>> = [],
  at_berth: Sailing? = none,
  missers: Set<Size> = Set(),
  score: Score = Score {},
  tallies: List<Tally> = [],
}

fn Model.park(edit self, vehicle: Vehicle, lane: Size) {
  @yard[lane].push(vehicle)
  @lanes[lane].peak = max(@lanes[lane].peak, length_of(@yard[lane]))
}

fn Model.park_or_hold(edit self, vehicle: Vehicle) {
  match lane_for(vehicle, @layout.lanes, @yard) {
    some(lane) => @park(vehicle, lane)
    none => @held.push(vehicle)
  }
}

fn Model.work_booths(edit self, now: Int) {
  loop {
    while @queue.size > 0 and @booths.size + @held.size < @layout.booths {
      vehicle = @queue.remove(0)
      @booths.push((vehicle, now + vehicle.check_in))
    }

    done = @booths.find_where(booth => booth.1 == now) else return
    @park_or_hold(@booths.remove(done).0)
    @load()
  }
}

fn Model.waiting(self) -> List<Vehicle> {
  @queue + @booths.map(booth => booth.0) + @held + @yard.flat_map(lane => copy lane)
}

fn Model.end_wait(edit self, vehicle: Vehicle, now: Int) {
  @score.total_wait += now - vehicle.arrives
  @score.longest_wait = max(@score.longest_wait, now - vehicle.arrives)
}

fn Model.board_one(edit self, sailing: Sailing) -> Bool {
  edit deck = @decks[@decks.size - 1]
  var fronts = List<(Vehicle, Size, Size)>()
  for index, lane in @yard {
    if lane.size > 0 and lane_for(lane[0], sailing.deck, deck) is some(deck_lane) {
      fronts.push((lane[0], index, deck_lane))
    }
  }

  in_time = fronts.filter(front => sailing.departs - front.0.arrives > @cutoff)
  if in_time.size > 0 { fronts = in_time }
  if @layout.loading != :lane_by_lane { fronts.sort_by(front => front.0.number) }
  if @layout.loading == :longest_first { fronts.sort_by(front => -front.0.length) }
  (vehicle, lane, deck_lane) = fronts.first() else return false
  deck[deck_lane].push(@yard[lane].remove(0))
  @end_wait(vehicle, sailing.departs)
  @move_up()
  true
}

// A held vehicle that doesn't fit yet saves every lane that it could use.
fn Model.move_up(edit self) {
  var saved = List<Size>()
  for vehicle in replace(edit @held, []) {
    if lane_for(vehicle, @layout.lanes, @yard, saved) is some(lane) {
      @park(vehicle, lane)
      continue
    }

    @held.push(vehicle)
    for index, plan in @layout.lanes {
      if plan.takes.has(vehicle.type_index) and vehicle.length <= plan.length { saved.push(index) }
    }
  }
}

fn Model.load(edit self) {
  sailing = @at_berth else return
  while @board_one(sailing) {
    while @board_one(sailing) {}
    for vehicle in replace(edit @held, []) { @park_or_hold(vehicle) }
  }
}

fn Model.dock(edit self, sailing: Sailing) {
  @at_berth = sailing
  @decks.push(sailing.deck.map(_ => List<Vehicle>()))
  @load()
  @work_booths(sailing.loads_from)
}

fn Model.sail(edit self, sailing: Sailing) {
  @at_berth = none
  empty_deck = sailing.deck.map(_ => List<Vehicle>())
  var left = List<Vehicle>()
  for vehicle in @waiting() {
    was_in_time = sailing.departs - vehicle.arrives > @cutoff
    if was_in_time and lane_for(vehicle, sailing.deck, empty_deck) is not none {
      @score.left_behind += 1
      @missers.add(vehicle.number)
      left.push(vehicle)
    }
  }

  @tallies.push(@give_reasons(sailing, left))
}

fn Model.give_reasons(self, sailing: Sailing, left: [Vehicle]) -> Tally {
  sailed = @decks[@decks.size - 1]
  aboard = sailed.flat_map(lane => copy lane)
  var tally = Tally { carried: aboard.size, aboard: length_of(aboard) }
  for plan in sailing.deck { tally.deck += plan.length }

  var deck = sailed.map(lane => lane.filter(vehicle => sailing.departs - vehicle.arrives > @cutoff))
  for vehicle in left.sorted_by(vehicle => vehicle.number) {
    lane = lane_for(vehicle, sailing.deck, deck) else {
      tally.no_room += 1
      continue
    }

    deck[lane].push(vehicle)
    if @yard.any(parked => parked.has(vehicle)) { tally.in_lane += 1 }
    if @held.has(vehicle) or @booths.any(booth => booth.0 == vehicle) { tally.at_booth += 1 }
    if @queue.has(vehicle) { tally.in_queue += 1 }
  }

  tally
}

fn run_model(layout: Layout, timetable: Timetable, vehicles: [Vehicle]) -> Model {
  var model = Model {
    layout,
    cutoff: timetable.cutoff,
    yard: layout.lanes.map(_ => List<Vehicle>()),
    lanes: layout.lanes.map(_ => LaneUse {}),
  }

  end = timetable.sailings[timetable.sailings.size - 1].departs
  for now in 0..=end {
    model.work_booths(now)
    for sailing in timetable.sailings {
      if sailing.loads_from == now { model.dock(sailing) }
      if sailing.departs == now { model.sail(sailing) }
    }

    model.queue.append(vehicles.filter(vehicle => vehicle.arrives == now))
    model.work_booths(now)
    if now < end and length_of(model.queue) > layout.approach { model.score.road_time += 1 }
    for index, plan in layout.lanes {
      is_full =
        model.held.any(held => plan.takes.has(held.type_index) and held.length <= plan.length)
      if now < end and is_full { model.lanes[index].full_time += 1 }
    }
  }

  for vehicle in model.waiting() { model.end_wait(vehicle, end) }
  model.score.vehicles = vehicles.size
  model.score.missed_a_sailing = model.missers.size
  model.score.stranded = model.waiting().size
  model
}

fn some_lanes(edit rng: Rng) -> List<LanePlan> {
  takes: List<List<Size>> = [[0, 1, 2], [0, 1, 2], [0, 1], [1, 2], [0], [2]]
  idle: List<List<Size>> = [[], [], [3], [3, 4]]
  List.filled_by(
    1 + rng.below(4),
    _ => LanePlan(
      Meters(2 + rng.below(14)),
      takes[rng.below(takes.size)] + idle[rng.below(idle.size)],
      Set.of(types_that_come),
    ),
  )
}

// Every vehicle arrives before the last sailing, as a port file has to promise.
fn some_vehicles(edit rng: Rng, before: Int) -> List<Vehicle> {
  times = List.filled_by(rng.below(40), _ => rng.below(before)).sorted()
  List.filled_by(times.size, index => {
    type_index = rng.below(3)
    length = Meters(1 + 2 * type_index)
    Vehicle { number: index + 1, type_index, length, arrives: times[index], check_in: rng.below(5) }
  })
}

fn compare_with_model(edit rng: Rng, loading: Policy) {
  sailings = List.filled_by(1 + rng.below(4), index => {
    departs = 10 * index + 1 + rng.below(10)
    loads_from = 10 * index + rng.below(departs - 10 * index + 1)
    Sailing { loads_from, departs, ferry: "Tern", deck: some_lanes(edit rng) }
  })

  // A long cutoff makes many latecomers, and may fall before the last ferry left or before 00:00.
  timetable = Timetable { sailings, cutoff: rng.below(if rng.chance(0.5) { 4 } else { 16 }) }
  approach = Meters(rng.below(12))
  layout = Layout {
    name: "A",
    booths: 1 + rng.below(3),
    approach,
    lanes: some_lanes(edit rng),
    loading,
  }

  vehicles = some_vehicles(edit rng, before: timetable.closes())

  day = play(layout, timetable, vehicles)
  model = run_model(layout, timetable, vehicles)
  expect day.crossings.map(crossing => crossing.deck.map(lane => lane.vehicles.into_list()))
    == model.decks
  expect day.stranded.sorted_by(v => v.number) == model.waiting().sorted_by(v => v.number)
  expect score(day, timetable) == model.score
  expect tally_sailings(day, timetable) == model.tallies
  expect measure_lanes(layout.lanes, day.log, timetable.closes()) == model.lanes
}

test "the event queue agrees with a model that ticks" (seed: u64, loading: Policy) {
  var rng = random.new(seed)
  for _ in 0..20 { compare_with_model(edit rng, loading) }
}

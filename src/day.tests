import random
import ./loading { Boarding, Policy }
import ./logbook { Happening }
import ./samples { car, car_lane, layout_of, shared_lane, timetable_of, truck, truck_lane }
import ./units { Meters }

test "a small day, worked out by hand" {
  (first, second, third) = (truck(1, arrives: 5), car(2, arrives: 6), truck(3, arrives: 7))
  timetable = timetable_of([100, 200], deck: [shared_lane(20)])
  day = play(layout_of([shared_lane(20)]), timetable, [first, second, third])

  expected: List<(Seconds, Happening)> = [
    (5, :arrived(first)),
    (5, :reached_booth(first)),
    (6, :arrived(second)),
    (7, :arrived(third)),
    (7, :road_blocked),
    (15, :parked(Parking { vehicle: first, lane: 0 })),
    (15, :reached_booth(second)),
    (25, :held(second)),
    (100, :began_loading(0)),
    (100, :boarded(Boarding { vehicle: first, lane: 0, deck_lane: 0 })),
    (100, :released(Parking { vehicle: second, lane: 0 })),
    (100, :reached_booth(third)),
    (100, :road_cleared),
    (100, :sailed(0)),
    (110, :held(third)),
    (200, :began_loading(1)),
    (200, :boarded(Boarding { vehicle: second, lane: 0, deck_lane: 0 })),
    (200, :released(Parking { vehicle: third, lane: 0 })),
    (200, :sailed(1)),
  ]

  expect day.log.map(entry => (entry.at, entry.happening)) == expected
  expect day.stranded == [third]
}

test "a check-in that ends as the ferry leaves makes it, and one a second later doesn't" {
  vehicles = [car(1, arrives: 90), car(2, arrives: 91)]
  timetable = timetable_of([100], deck: [shared_lane(20)])
  day = play(layout_of([shared_lane(20)], booths: 2), timetable, vehicles)
  expect day.crossings[0].deck[0].vehicles.into_list() == [vehicles[0]]
  expect day.stranded == [vehicles[1]]
}

test "a vehicle that arrives as the ferry leaves can't board, even with no check-in to wait for" {
  vehicles = [car(1, arrives: 99, check_in: 0), car(2, arrives: 100, check_in: 0)]
  timetable = timetable_of([100], deck: [shared_lane(20)], loading: each(0, 50))
  expect play(layout_of([shared_lane(20)]), timetable, vehicles).stranded == [vehicles[1]]
}

test "while the ramp is open, more can board than the yard holds" {
  trucks = [truck(1), truck(2), truck(3), truck(4)]
  loading = each(0, 19, 20)
  day = play(
    layout_of([shared_lane(20)]),
    timetable_of([100], [shared_lane(100)], loading: loading),
    trucks,
  )

  // One is in the lane and one at the booth, and the others need 10 seconds each to check in.
  expect day.crossings[0].deck[0].vehicles.size == 2 + loading / 10
}

test "a truck that's held at its booth moves up as its lane empties, and keeps its turn" {
  vehicles = [truck(1, arrives: 0), truck(2, arrives: 20), car(3, arrives: 40)]
  lanes: List<LanePlan> = [truck_lane(18), car_lane(50)]
  layout = Layout { ..layout_of(lanes, booths: 2), loading: each(Policy.all) }
  day = play(layout, timetable_of([100], deck: [shared_lane(36)]), vehicles)

  // The second truck came before the car, is longer, and uses the first lane.
  expect day.stranded == [vehicles[2]]
}

test "a car that has just checked in may take room that's too short for a held truck" {
  vehicles = [car(1, arrives: 0), truck(2, arrives: 20), car(3, arrives: 40), car(4, arrives: 60)]
  timetable = timetable_of([100], deck: [shared_lane(23)])

  // So the short lane leaves one vehicle behind and the long one two, at the truck's cost.
  expect play(layout_of([shared_lane(20)], booths: 2), timetable, vehicles).stranded
    == [vehicles[1]]
  expect play(layout_of([shared_lane(200)], booths: 2), timetable, vehicles).stranded
    == vehicles[2..]
}

// With a booth for everyone and a lane for each type, those who are held just extend their lane.
test "waiting at a booth and not in a lane costs nobody their turn" (seed: u64, loading: Policy) {
  var rng = random.new(seed)
  vehicles = List.filled_by(rng.below(30), index => {
    (number, arrives, check_in) = (index + 1, 8 * index, rng.below(30))
    if rng.chance(0.4) { truck(number, arrives, check_in) } else { car(number, arrives, check_in) }
  })

  deck = List.filled_by(1 + rng.below(2), _ => shared_lane(Meters(5 + rng.below(60))))
  timetable = timetable_of([100, 200, 300], deck, loading: rng.below(50))
  short = layout_of([truck_lane(Meters(18 + rng.below(30))), car_lane(Meters(5 + rng.below(30)))])
  long = layout_of([truck_lane(1000), car_lane(1000)])
  expect play(Layout { ..short, booths: 30, loading }, timetable, vehicles).crossings
    == play(Layout { ..long, booths: 30, loading }, timetable, vehicles).crossings
}

test "those who are held behind a full shared lane board in their order" (seed: u64) {
  var rng = random.new(seed)
  vehicles = List.filled_by(1 + rng.below(30), index => {
    // The first is a truck, since a port whose lane is too short for one is refused.
    if index == 0 or rng.chance(0.4) { truck(index + 1) } else { car(index + 1) }
  })

  parked = vehicles[..1 + rng.below(vehicles.size)]
  layout = layout_of([shared_lane(parked.sum(vehicle => Meters(vehicle.length)))], booths: 30)
  day = play(layout, timetable_of([100], deck: [shared_lane(1000)]), vehicles)
  expect day.crossings[0].deck[0].vehicles.into_list() == vehicles
}

test "being late for one sailing doesn't count against a vehicle at the next" {
  vehicles = [car(1), car(2), car(3), car(4), truck(5, arrives: 70)]
  layout = Layout { ..layout_of([car_lane(50), truck_lane(50)]), loading: :longest_first }
  day = play(layout, timetable_of([100, 200], deck: [shared_lane(18)], cutoff: 30), vehicles)
  expect day.crossings.map(crossing => crossing.deck[0].vehicles.into_list())
    == [copy vehicles[..3], [vehicles[4]]]
}

// With one booth, nobody gets into the yard ahead of a vehicle that arrived before them.
test "latecomers who check in last take nobody's place" (seed: u64, loading: Policy) {
  var rng = random.new(seed)
  vehicles = List.filled_by(30, index => {
    if rng.chance(0.4) { truck(index + 1, 10 * index) } else { car(index + 1, 10 * index) }
  })

  in_time = vehicles[..rng.below(30)]
  deck = List.filled_by(1 + rng.below(2), _ => shared_lane(Meters(5 + rng.below(100))))
  timetable = timetable_of([400], deck, cutoff: 400 - 10 * in_time.size, loading: rng.below(400))
  lanes = [truck_lane(Meters(18 + rng.below(200))), car_lane(Meters(5 + rng.below(100)))]
  layout = Layout { ..layout_of(copy lanes), loading }
  expect play(layout, timetable, vehicles).stranded.filter(vehicle => in_time.has(vehicle)).size
    == play(layout, timetable, in_time).stranded.size
}

test "ferries sail on a day with no traffic" {
  day = play(layout_of([shared_lane(20)]), timetable_of([0, 100], deck: [shared_lane(20)]), [])
  expect day.crossings.size == 2 and day.stranded == []
}

import ./samples { car, car_lane, shared_lane, truck, truck_lane }

fn terminal_with(booths: Booths, lanes: List<LanePlan>, queue: [Vehicle]) -> Terminal {
  var terminal = Terminal(Layout { name: "A", booths, approach: 23, lanes, loading: :first_come })
  for vehicle in queue { terminal.join_queue(vehicle) }
  terminal
}

test "the road is blocked only while the queue is longer than the approach" {
  var terminal = terminal_with(booths: 1, lanes: [shared_lane(50)], queue: [car(1), truck(2)])
  expect not terminal.blocks_road()
  terminal.join_queue(car(3))
  expect terminal.blocks_road()
  expect terminal.start_check_in() == car(1)
  expect not terminal.blocks_road()
}

test "each booth serves one vehicle at a time" {
  var terminal = terminal_with(booths: 2, lanes: [car_lane(50)], queue: [car(1), car(2), car(3)])
  expect terminal.start_check_in() == car(1)
  expect terminal.start_check_in() == car(2)
  expect terminal.start_check_in() is none
  expect terminal.finish_check_in(car(2)) == 0
  expect terminal.start_check_in() == car(3)
}

test "a truck with no room blocks its booth until a ferry makes room" {
  lanes: List<LanePlan> = [car_lane(50), truck_lane(20)]
  var terminal = terminal_with(booths: 1, lanes, queue: [truck(1), truck(2), car(3)])
  expect terminal.start_check_in() == truck(1)
  expect terminal.finish_check_in(truck(1)) == 1
  expect terminal.start_check_in() == truck(2)
  expect terminal.finish_check_in(truck(2)) is none
  expect terminal.release_held() == []
  expect terminal.start_check_in() is none
  expect terminal.waiting().sorted_by(vehicle => vehicle.number) == [truck(1), truck(2), car(3)]

  var deck = empty_lanes([shared_lane(100)])
  expect terminal.load(edit deck, late_from: 100) == [
    :boarded(Boarding { vehicle: truck(1), lane: 1, deck_lane: 0 }),
    :released(Parking { vehicle: truck(2), lane: 1 }),
    :boarded(Boarding { vehicle: truck(2), lane: 1, deck_lane: 0 }),
  ]

  expect terminal.start_check_in() == car(3)
}

test "held vehicles get new room in the order that they were held, and not by their numbers" {
  var terminal = terminal_with(booths: 3, lanes: [car_lane(5)], queue: [car(1), car(2), car(3)])
  while terminal.start_check_in() is not none {}
  expect terminal.finish_check_in(car(1)) == 0
  expect terminal.finish_check_in(car(3)) is none
  expect terminal.finish_check_in(car(2)) is none

  var deck = empty_lanes([shared_lane(100)])
  expect terminal.load(edit deck, late_from: 100)[1]
    == :released(Parking { vehicle: car(3), lane: 0 })
  expect deck[0].vehicles.into_list() == [car(1), car(3), car(2)]
}

test "a held car only passes a truck that was held before it once loading has stopped" {
  queue = [car(1), truck(2), truck(3), car(4)]
  var terminal = terminal_with(booths: 4, lanes: [shared_lane(23)], queue: queue)
  while terminal.start_check_in() is some(vehicle) { _ = terminal.finish_check_in(vehicle) }

  var deck = empty_lanes([shared_lane(5)])
  expect terminal.load(edit deck, late_from: 100)
    == [:boarded(Boarding { vehicle: car(1), lane: 0, deck_lane: 0 })]
  expect terminal.release_held() == [:released(Parking { vehicle: car(4), lane: 0 })]
}

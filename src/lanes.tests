import ./samples { car, car_lane, shared_lane, truck, truck_lane }

test "a vehicle fits to the centimeter" {
  expect Lane(shared_lane(18)).can_take(truck(1))
  expect not Lane(shared_lane(17.99)).can_take(truck(1))
}

test "a lane refuses a type that it isn't meant for" {
  expect not Lane(car_lane(100)).can_take(truck(1))
}

test "the front vehicle leaves first, and frees its room" {
  var lane = Lane(shared_lane(23))
  for vehicle in [car(1), truck(2)] {
    if lane.can_take(vehicle) { lane.park(vehicle) }
  }

  expect not lane.can_take(car(3))
  expect lane.release_front() == car(1)
  expect lane.can_take(car(3)) and not lane.can_take(truck(3))
}

test "dedicated lanes fill first, in order, and then shared ones" {
  var lanes =
    [shared_lane(20), truck_lane(20), truck_lane(20), car_lane(20)].map(plan => Lane(plan))
  var chosen = List<Size>()
  while choose_lane(lanes, truck(1)) is some(index) {
    lanes[index].park(truck(1))
    chosen.push(index)
  }

  expect chosen == [1, 2, 0]
  expect choose_lane(lanes, car(2)) == 3
}

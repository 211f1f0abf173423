import ./lanes { LanePlan, empty_lanes }
import ./samples { car, car_lane, shared_lane, truck }

fn lane_of(vehicles: [Vehicle]) -> Lane {
  var lane = Lane(shared_lane(100))
  for vehicle in vehicles {
    if lane.can_take(vehicle) { lane.park(vehicle) }
  }

  lane
}

// Loads from a yard of two lanes, and returns the numbers of the vehicles in order of boarding.
// Each vehicle arrived in the second that has its number.
fn boarding_order(plans: [LanePlan], policy: Policy, late_from: Int = 100) -> List<Size> {
  var yard = [
    lane_of([car(2, 2), car(3, 3), car(6, 6)]),
    lane_of([car(1, 1), truck(4, 4), car(5, 5)]),
  ]
  var deck = empty_lanes(plans)
  var numbers = List<Size>()
  while board_next(edit yard, edit deck, policy, late_from) is some(next) {
    numbers.push(next.vehicle.number)
  }

  numbers
}

test "each policy has its own order" {
  expect boarding_order([shared_lane(100)], :first_come) == [1, 2, 3, 4, 5, 6]
  expect boarding_order([shared_lane(100)], :longest_first) == [1, 4, 2, 3, 5, 6]
  expect boarding_order([shared_lane(100)], :lane_by_lane) == [2, 3, 6, 1, 4, 5]
}

test "a vehicle that arrives exactly at the cutoff boards after those that were in time" {
  expect boarding_order([shared_lane(100)], :longest_first, late_from: 5) == [1, 4, 2, 3, 5, 6]
  expect boarding_order([shared_lane(100)], :longest_first, late_from: 4) == [1, 2, 3, 4, 5, 6]
  expect boarding_order([shared_lane(100)], :lane_by_lane, late_from: 6) == [2, 3, 1, 4, 5, 6]
}

test "the policy chooses among the latecomers too" {
  expect boarding_order([shared_lane(100)], :longest_first, late_from: 2) == [1, 4, 2, 3, 5, 6]
  expect boarding_order([shared_lane(100)], :lane_by_lane, late_from: 2) == [1, 2, 3, 6, 4, 5]
}

test "a latecomer doesn't wait for a vehicle that was in time but doesn't fit" {
  expect boarding_order([car_lane(100)], each(Policy.all), late_from: 5).last() == 6
}

test "a truck that can't board holds up its own lane, and no other" {
  expect boarding_order([shared_lane(32.99)], :first_come) == [1, 2, 3, 6]
  expect boarding_order([car_lane(100)], :first_come) == [1, 2, 3, 6]
}

test "a truck can't straddle two deck lanes" {
  expect boarding_order([shared_lane(17), shared_lane(17)], :longest_first) == [1, 2, 3, 6]
}

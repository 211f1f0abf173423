import ./day { play }
import ./lanes { LanePlan, empty_lanes }
import ./samples { car, car_lane, layout_of, shared_lane, timetable_of, truck }

fn stuck_on_empty_deck(deck: [LanePlan], left: [Vehicle]) -> List<Vehicle> {
  reckon(empty_lanes(deck), late_from: 100, left).stuck
}

test "one that fits uses up the room, and one that doesn't holds up nobody" {
  left = [truck(1), truck(2), car(3), car(4)]
  expect stuck_on_empty_deck([shared_lane(23)], left) == [truck(1), car(3)]
}

test "a stuck car takes a car lane first, as it would when it boards" {
  expect stuck_on_empty_deck([shared_lane(18), car_lane(5)], [car(1), truck(2)]).size == 2
}

test "those that sailed keep their deck lanes, though moving them would make room" {
  var deck = empty_lanes([shared_lane(20), shared_lane(20)])
  for index, edit lane in deck {
    if lane.can_take(car(index + 1)) { lane.park(car(index + 1)) }
  }

  expect reckon(deck, late_from: 100, [truck(3)]).stuck.is_empty()
}

// The car overtakes the truck at the booths, and takes the room that the truck needed.
fn tally_with_car_at(arrives: Size) -> Tally {
  timetable = timetable_of([100], deck: [shared_lane(20)], cutoff: 50)
  vehicles = [truck(1, arrives: 40, check_in: 50), car(2, arrives)]
  tally_sailings(play(layout_of([shared_lane(50)], booths: 2), timetable, vehicles), timetable)[0]
}

test "a latecomer is carried, but its room could have gone to one that was in time" {
  expect tally_with_car_at(49) == Tally { carried: 1, aboard: 5, deck: 20, no_room: 1 }
  expect tally_with_car_at(50) == Tally { carried: 1, aboard: 5, deck: 20, in_lane: 1 }
}

test "a vehicle gets a reason at each sailing that leaves it, if that ferry could carry it" {
  var timetable = timetable_of([100, 200, 300], deck: [shared_lane(25)])
  timetable.sailings[1].deck = [car_lane(50)]
  vehicles = [truck(1), truck(2), car(3), car(4), car(5)]
  expect tally_sailings(play(layout_of([shared_lane(18)]), timetable, vehicles), timetable) == [
    Tally { carried: 1, aboard: 18, deck: 25, no_room: 3, at_booth: 1 },
    Tally { deck: 50, at_booth: 1, in_queue: 2 },
    Tally { carried: 2, aboard: 23, deck: 25, no_room: 2 },
  ]
}

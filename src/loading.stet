// Moves vehicles from the holding yard onto a ferry's deck.
import ./lanes { Lane, choose_lane, has_room, times_parked }
import ./traffic { Vehicle }
import ./units { Meters }

// Which of the vehicles at the front of the lanes is waved aboard next.
pub type Policy =
  | first_come     // the one that arrived first
  | longest_first  // the longest, so that cars fill the gaps that trucks leave
  | lane_by_lane   // the one in the first lane that's listed

pub data Boarding { vehicle: Vehicle, lane: Size, deck_lane: Size }

// The lowest rank boards first, so latecomers go last under every policy. They're those that arrive
// at `late_from` or after it. Vehicles are numbered in order of arrival.
fn Policy.rank(self, boarding: Boarding, late_from: Int) -> (Bool, Meters, Int) {
  is_late = boarding.vehicle.arrives >= late_from
  match self {
    :first_come => (is_late, 0, boarding.vehicle.number)
    :longest_first => (is_late, -boarding.vehicle.length, boarding.vehicle.number)
    :lane_by_lane => (is_late, 0, boarding.lane)
  }
}

// Whether the policy lets this boarding go ahead of the vehicle at the front of another lane.
spec fn Policy.allows(self, boarding: Boarding, other: Vehicle, other_lane: Int) -> Bool {
  came_first = boarding.vehicle.number <= other.number
  match self {
    :first_come => came_first
    :longest_first => boarding.vehicle.length > other.length
      or (boarding.vehicle.length == other.length and came_first)
    :lane_by_lane => boarding.lane <= other_lane
  }
}

pub spec fn front_can_board(lane: Lane, deck: [Lane]) -> Bool {
  lane.vehicles.size > 0 and has_room(deck, lane.vehicles[0])
}

// Nobody can overtake within a lane, so a vehicle that doesn't fit holds up those behind it.
fn next_boarding(yard: [Lane], deck: [Lane], policy: Policy, late_from: Int) -> Boarding? {
  claim if result is some(next) {
    next.lane < yard.size
      and yard[next.lane].vehicles.size > 0
      and next.vehicle == yard[next.lane].vehicles[0]
      and next.deck_lane < deck.size
      and deck[next.deck_lane].can_take(next.vehicle)
  }

  claim if result is none {
    every lane in yard { not front_can_board(lane, deck) }
  }

  // The policy chooses among those that were in time, or if there are none, among the latecomers.
  claim if result is some(next) {
    choose_lane(deck, next.vehicle) == next.deck_lane and every index, lane in yard {
      if front_can_board(lane, deck) {
        if (next.vehicle.arrives < late_from) == (lane.vehicles[0].arrives < late_from) {
          policy.allows(next, lane.vehicles[0], index)
        } else {
          next.vehicle.arrives < late_from
        }
      }
    }
  }

  var best: Boarding? = none
  for index, lane in yard {
    vehicle = lane.vehicles.first() else continue
    deck_lane = choose_lane(deck, vehicle) else continue
    boarding = Boarding { vehicle, lane: index, deck_lane }
    rank = policy.rank(boarding, late_from)
    if best is some(other) and policy.rank(other, late_from) <= rank { continue }
    best = boarding
  }

  best
}

// Boards just one vehicle, since the room that it leaves may bring another into the yard.
pub fn board_next(
  edit yard: [Lane],
  edit deck: [Lane],
  policy: Policy,
  late_from: Int,
) -> Boarding? {
  // No vehicle vanishes or doubles on the ramp.
  claim every vehicle: Vehicle {
    times_parked(yard, vehicle) + times_parked(deck, vehicle)
      == times_parked(old yard, vehicle) + times_parked(old deck, vehicle)
  }

  claim every vehicle: Vehicle {
    times_parked(yard, vehicle)
      == times_parked(old yard, vehicle) - Int(result is some(next) and next.vehicle == vehicle)
  }

  // The ferry never leaves while it has room for a vehicle at the front of a lane.
  claim if result is none {
    every lane in yard { not front_can_board(lane, deck) }
  }

  // Nobody who was in time, and could have boarded, sees a latecomer board in their place.
  claim if result is some(next) and next.vehicle.arrives >= late_from {
    every lane in old yard {
      not front_can_board(lane, old deck) or lane.vehicles[0].arrives >= late_from
    }
  }

  claim if result is none { identical(yard, old yard) }
  claim every index, lane in yard { lane.plan == (old yard)[index].plan }
  claim every index, lane in deck { lane.plan == (old deck)[index].plan }

  next = try next_boarding(yard, deck, policy, late_from)
  deck[next.deck_lane].park(yard[next.lane].release_front())
  next
}

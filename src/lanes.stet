// A lane of parked vehicles, in the holding yard or on a ferry's deck.
import ./traffic { TypeIndex, Vehicle }
import ./units { Length, Meters }

pub data LanePlan {
  length: Length,
  takes: List<TypeIndex>,  // the types of vehicle that may use the lane
  shared_by: Size,         // how many of those types ever come
}

pub fn LanePlan.new(length: Length, takes: List<TypeIndex>, coming: Set<TypeIndex>) -> LanePlan {
  LanePlan { length, takes, shared_by: takes.count(type_index => coming.has(type_index)) }
}

// Each lane is shared by just those of its types that are `coming`.
pub spec fn shared_by_counts_only(plans: [LanePlan], coming: Set<TypeIndex>) -> Bool {
  every plan in plans {
    plan.shared_by == plan.takes.count(type_index => coming.has(type_index))
  }
}

// Whether the lane would take such a vehicle if it were empty.
pub fn LanePlan.suits(self, type_index: TypeIndex, length: Length) -> Bool {
  length <= @length and @takes.has(type_index)
}

// Vehicles join at the back and leave from the front, and those behind then move up.
pub type Lane {
  pub readonly plan: LanePlan,
  pub readonly vehicles: Deque<Vehicle>,
  pub readonly used: Meters,
}
  claim @used == @vehicles.items().sum(vehicle => vehicle.length)

  // No vehicle squeezes into a lane that's too short for it, or that isn't meant for its type.
  claim @vehicles.items().sum(vehicle => vehicle.length) <= @plan.length
  claim every vehicle in @vehicles.items() { @plan.takes.has(vehicle.type_index) }

pub fn Lane.new(plan: LanePlan) -> Lane { Lane { plan, vehicles: Deque(), used: 0 } }

pub fn Lane.can_take(self, vehicle: Vehicle) -> Bool {
  // Other claims rely on this function, so it mustn't be too strict either.
  claim result
    == (@plan.takes.has(vehicle.type_index)
      and vehicle.length <= @plan.length - @vehicles.items().sum(parked => parked.length))

  @used + vehicle.length <= @plan.length and @plan.takes.has(vehicle.type_index)
}

// Whether the lane has room for the vehicle, and none of those ahead of it is waiting for the lane.
pub fn Lane.is_open_to(self, vehicle: Vehicle, ahead: [Vehicle]) -> Bool {
  // The claims about held vehicles rely on this function.
  claim result
    == (@can_take(vehicle) and every other in ahead {
      other.length > @plan.length or not @plan.takes.has(other.type_index)
    })

  @can_take(vehicle) and not ahead.any(other => @plan.suits(other.type_index, other.length))
}

pub fn Lane.park(edit self, vehicle: Vehicle) {
  proved require @can_take(vehicle)
  claim @vehicles.items() == old @vehicles.items() + [vehicle]

  @vehicles.push_back(vehicle)
  @used += vehicle.length
}

pub fn Lane.release_front(edit self) -> Vehicle {
  require not @vehicles.is_empty()
  claim old @vehicles.items() == [result] + @vehicles.items()

  vehicle = @vehicles.pop_front() else panic("the lane isn't empty")
  @used -= vehicle.length
  vehicle
}

pub fn Lane.without_latecomers(self, late_from: Int) -> Lane {
  claim result.plan == @plan
  claim result.vehicles.items() == @vehicles.items().filter(vehicle => vehicle.arrives < late_from)

  kept = @vehicles.into_list().filter(vehicle => vehicle.arrives < late_from)
  used = kept.sum(vehicle => Meters(vehicle.length))
  Lane { plan: @plan, vehicles: Deque.of(kept), used }
}

// Chooses the lane that's shared by the fewest types, so that a truck doesn't use up a shared lane
// while its own has room. Among those, lanes fill in the order that they're listed.
pub fn choose_lane(lanes: [Lane], vehicle: Vehicle, ahead: [Vehicle] = []) -> Size? {
  claim if result is some(index) {
    index < lanes.size and lanes[index].is_open_to(vehicle, ahead)
  }

  // A vehicle is only turned away if no lane is open to it.
  claim if result is none {
    every lane in lanes { not lane.is_open_to(vehicle, ahead) }
  }

  claim if result is some(chosen) {
    every index, lane in lanes {
      not lane.is_open_to(vehicle, ahead)
        or lanes[chosen].plan.shared_by < lane.plan.shared_by
        or (lanes[chosen].plan.shared_by == lane.plan.shared_by and chosen <= index)
    }
  }

  var best: Size? = none
  for index, lane in lanes {
    if not lane.is_open_to(vehicle, ahead) { continue }
    if best is some(chosen) and lanes[chosen].plan.shared_by <= lane.plan.shared_by { continue }
    best = index
  }

  best
}

pub spec fn has_room(lanes: [Lane], vehicle: Vehicle) -> Bool {
  any lane in lanes { lane.can_take(vehicle) }
}

// How many times this vehicle is parked in these lanes.
pub spec fn times_parked(lanes: [Lane], vehicle: Vehicle) -> Int {
  lanes.sum(lane => lane.vehicles.items().count_of(vehicle))
}

pub spec fn follow_plans(lanes: [Lane], plans: [LanePlan]) -> Bool {
  lanes.size == plans.size and every index, lane in lanes { lane.plan == plans[index] }
}

pub fn empty_lanes(plans: [LanePlan]) -> List<Lane> {
  claim follow_plans(result, plans)
  claim every vehicle: Vehicle { times_parked(result, vehicle) == 0 }

  plans.map(plan => Lane(plan))
}

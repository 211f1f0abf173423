// Where the waiting vehicles are: in the queue, at a booth or in a holding lane. The day module
// decides when they move.
import ./lanes { Lane, LanePlan, choose_lane, empty_lanes, follow_plans, has_room, times_parked }
import ./loading { Boarding, Policy, front_can_board }
import ./traffic { Vehicle }
import ./units { Meters }

pub type Booths = Int where it >= 1
pub type Approach = Meters where it >= 0

// `approach` is how much of the queue for the booths fits before it reaches the public road.
pub data Layout {
  name: Text,
  booths: Booths,
  approach: Approach,
  lanes: List<LanePlan>,
  loading: Policy,
}

pub spec fn Layout.has_lane_for(self, vehicle: Vehicle) -> Bool {
  any lane in @lanes {
    vehicle.length <= lane.length and lane.takes.has(vehicle.type_index)
  }
}

pub spec fn Layout.has_lane_for_both(self, one: Vehicle, other: Vehicle) -> Bool {
  any lane in @lanes {
    lane.takes.has(one.type_index) and lane.takes.has(other.type_index)
  }
}

pub data Parking { vehicle: Vehicle, lane: Size }

// What a vehicle can do while a ferry loads.
pub type Move = boarded(Boarding) | released(Parking)

pub spec fn booths_freed(moves: [Move]) -> Int { moves.count(move => move is :released(_)) }

pub type Terminal {
  pub readonly layout: Layout,
  queue: Deque<Vehicle>,
  pub readonly queue_length: Meters,
  checking_in: List<Vehicle>,
  held: List<Vehicle>,  // These have checked in, and block their booths until a lane has room.
  yard: List<Lane>,
}
  claim follow_plans(@yard, @layout.lanes)
  claim every method { @layout == old @layout }
  claim @checking_in.size + @held.size <= @layout.booths
  claim @queue_length == @queue.items().sum(vehicle => vehicle.length)
  claim have_moved_up(@held, @yard)

// Nobody blocks a booth while a lane has room for them, unless a vehicle that was held before them
// is waiting for that lane.
spec fn have_moved_up(held: [Vehicle], yard: [Lane]) -> Bool {
  every index, vehicle in held {
    every lane in yard { not lane.is_open_to(vehicle, held[..index]) }
  }
}

pub spec fn Terminal.times_queued(self, vehicle: Vehicle) -> Int {
  @queue.items().count_of(vehicle)
}

// A vehicle that has checked in is either held at its booth or in the yard.
pub spec fn Terminal.times_ready(self, vehicle: Vehicle) -> Int {
  @held.count_of(vehicle) + times_parked(@yard, vehicle)
}

pub spec fn Terminal.times_present(self, vehicle: Vehicle) -> Int {
  @times_queued(vehicle) + @checking_in.count_of(vehicle) + @times_ready(vehicle)
}

pub spec fn Terminal.booths_in_use(self) -> Int { @checking_in.size + @held.size }

pub spec fn Terminal.has_no_idle_booth(self) -> Bool {
  @queue.size == 0 or @booths_in_use() == @layout.booths
}

pub spec fn Terminal.has_no_needless_hold(self) -> Bool {
  every vehicle in @held { not has_room(@yard, vehicle) }
}

pub spec fn Terminal.is_done_loading(self, deck: [Lane]) -> Bool {
  every lane in @yard { not front_can_board(lane, deck) }
}

pub fn Terminal.new(layout: Layout) -> Terminal {
  claim result.layout == layout
  claim every vehicle: Vehicle { result.times_present(vehicle) == 0 }

  yard = empty_lanes(layout.lanes)
  Terminal { layout, queue: Deque(), queue_length: 0, checking_in: [], held: [], yard }
}

pub fn Terminal.blocks_road(self) -> Bool {
  claim result == (@queue.items().sum(vehicle => vehicle.length) > @layout.approach)

  @queue_length > @layout.approach
}

pub fn Terminal.join_queue(edit self, vehicle: Vehicle) {
  claim every other: Vehicle {
    @times_present(other) == (old self).times_present(other) + Int(other == vehicle)
  }

  claim @queue.items() == old @queue.items() + [vehicle]

  @queue.push_back(vehicle)
  @queue_length += vehicle.length
}

// Calls the front of the queue to a booth, if one is free.
pub fn Terminal.start_check_in(edit self) -> Vehicle? {
  claim every other: Vehicle { @times_present(other) == (old self).times_present(other) }

  // Nobody overtakes in the queue.
  claim old @queue.items()
    == if result is some(called) { [called] + @queue.items() } else { @queue.items() }

  if @checking_in.size + @held.size == @layout.booths { return none }
  vehicle = try @queue.pop_front()
  @queue_length -= vehicle.length
  @checking_in.push(vehicle)
  vehicle
}

// Returns the lane that the vehicle parks in, or none if it's held at its booth.
pub fn Terminal.finish_check_in(edit self, vehicle: Vehicle) -> Size? {
  claim every other: Vehicle { @times_present(other) == (old self).times_present(other) }
  claim if (old self).has_no_needless_hold() { @has_no_needless_hold() }

  booth = @checking_in.find(vehicle) else panic("only a check-in that started can finish")
  _ = @checking_in.swap_remove(booth)
  lane = choose_lane(@yard, vehicle)
  if lane is some(index) { @yard[index].park(vehicle) } else { @held.push(vehicle) }
  lane
}

// Loads until nobody at the front of a lane fits aboard. Those that arrived at `late_from` or after
// it are latecomers.
pub fn Terminal.load(edit self, edit deck: [Lane], late_from: Int) -> List<Move> {
  claim every other: Vehicle {
    @times_present(other) + times_parked(deck, other)
      == (old self).times_present(other) + times_parked(old deck, other)
  }

  claim every other: Vehicle { @times_ready(other) <= (old self).times_ready(other) }
  claim every index, lane in deck { lane.plan == (old deck)[index].plan }
  claim @booths_in_use() == (old self).booths_in_use() - booths_freed(result)
  claim @is_done_loading(deck)
  claim if result.is_empty() { identical(self, old self) }

  var moves = List<Move>()
  while loading.board_next(edit @yard, edit deck, @layout.loading, late_from) is some(boarding) {
    // Held vehicles have moved up before the next to board is chosen, so they keep their turn.
    invariant have_moved_up(@held, @yard)

    moves.push(:boarded(boarding))
    moves.append(release(edit @held, edit @yard, saves_room: true))
  }

  moves
}

// Once loading has stopped, no more room is coming, so any held vehicle that fits may park.
pub fn Terminal.release_held(edit self) -> List<Move> {
  claim every other: Vehicle { @times_present(other) == (old self).times_present(other) }
  claim every other: Vehicle { @times_ready(other) == (old self).times_ready(other) }
  claim @booths_in_use() == (old self).booths_in_use() - booths_freed(result)
  claim @has_no_needless_hold()

  release(edit @held, edit @yard, saves_room: false)
}

// Parks the held vehicles that now have room, starting with the one that was held first. With
// `saves_room`, one that doesn't fit yet keeps the later ones out of the lanes that it could use.
fn release(edit held: List<Vehicle>, edit yard: [Lane], saves_room: Bool) -> List<Move> {
  claim every other: Vehicle {
    held.count_of(other) + times_parked(yard, other)
      == (old held).count_of(other) + times_parked(old yard, other)
  }

  claim held.size == (old held).size - booths_freed(result)
  claim every index, lane in yard { lane.plan == (old yard)[index].plan }
  claim have_moved_up(held, yard)
  claim saves_room or every vehicle in held { not has_room(yard, vehicle) }

  var moves = List<Move>(), still_held = List<Vehicle>()
  for vehicle in held {
    ahead: [Vehicle] = if saves_room { still_held } else { [] }
    if choose_lane(yard, vehicle, ahead) is some(lane) {
      yard[lane].park(vehicle)
      moves.push(:released(Parking { vehicle, lane }))
    } else {
      still_held.push(vehicle)
    }
  }

  held = still_held
  moves
}

pub fn Terminal.waiting(self) -> List<Vehicle> {
  claim every other: Vehicle { result.count_of(other) == @times_present(other) }

  var vehicles = @held + @checking_in + @queue.into_list()
  for lane in @yard { vehicles.append(lane.vehicles.into_list()) }
  vehicles
}

// Once loading is done, a vehicle that's still here is held up by the front of a lane: its own, or
// one that it's waiting to get into.
pub proof fn is_held_up(terminal: Terminal, deck: [Lane], vehicle: Vehicle) {
  require terminal.has_no_needless_hold(), terminal.is_done_loading(deck)
  require terminal.times_ready(vehicle) > 0, terminal.layout.has_lane_for(vehicle)
  claim any front: Vehicle {
    terminal.times_ready(front) > 0
      and terminal.layout.has_lane_for_both(vehicle, front)
      and not has_room(deck, front)
  }

  if terminal.yard.first_where(
    lane => lane.vehicles.size > 0 and lane.plan.takes.has(vehicle.type_index)
  ) is some(lane) {
    front = lane.vehicles[0]
    prove terminal.times_ready(front) > 0
  }
}

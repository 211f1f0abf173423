// Gives a reason for each vehicle that a sailing leaves behind. This is only a reckoning, made once
// the day is over.
part proofs/reasons

import ./day { Crossing, Day, Timetable, could_have_taken, departures_are_in_order }
import ./lanes { Lane, choose_lane, has_room, times_parked }
import ./scores { Wait, list_waits }
import ./traffic { Vehicle }
import ./units { Meters }
import ./whereabouts { Whereabouts }

// What one or more sailings carried, and how many they left behind for each reason.
pub data Tally {
  carried: Size = 0,
  aboard: Meters = 0,
  deck: Meters = 0,
  no_room: Size = 0,
  in_lane: Size = 0,
  at_booth: Size = 0,
  in_queue: Size = 0,
}

pub fn Tally.left_behind(self) -> Int { @no_room + @in_lane + @at_booth + @in_queue }

pub fn Tally.add(edit self, other: Tally) {
  @carried += other.carried
  @aboard += other.aboard
  @deck += other.deck
  @no_room += other.no_room
  @in_lane += other.in_lane
  @at_booth += other.at_booth
  @in_queue += other.in_queue
}

// The deck as it could have sailed, and the vehicles that this adds to it.
type Reckoning { deck: List<Lane>, stuck: List<Vehicle> }

// The deck has the same lanes as the one that sailed. Each still has its vehicles that were in
// time, and the deck holds all of the stuck ones too. A Lane is never overfilled, so they all fit.
spec fn Reckoning.fits_beside(self, sailed: [Lane], late_from: Int) -> Bool {
  @deck.size == sailed.size
    and (every index, lane in sailed {
      @deck[index].plan == lane.plan
        and lane.vehicles.items()
          .filter(vehicle => vehicle.arrives < late_from)
          .is_prefix_of(@deck[index].vehicles.items())
    })
    and every vehicle: Vehicle {
      times_parked(@deck, vehicle)
        == @stuck.count_of(vehicle)
          + (if vehicle.arrives < late_from { times_parked(sailed, vehicle) } else { 0 })
    }
}

// Tries the vehicles that were `left` in turn, on the deck as it `sailed` less its latecomers.
fn reckon(sailed: [Lane], late_from: Int, left: [Vehicle]) -> Reckoning {
  claim result.fits_beside(sailed, late_from)

  // Only those that were left are stuck, and none of the rest would fit beside them.
  claim every vehicle: Vehicle { result.stuck.count_of(vehicle) <= left.count_of(vehicle) }
  claim every vehicle in left {
    result.stuck.has(vehicle) or not has_room(result.deck, vehicle)
  }

  var deck = sailed.map(lane => lane.without_latecomers(late_from)), stuck = List<Vehicle>()
  for vehicle in left {
    lane = choose_lane(deck, vehicle) else continue
    deck[lane].park(vehicle)
    stuck.push(vehicle)
  }

  Reckoning { deck, stuck }
}

fn tally_sailing(
  crossing: Crossing,
  index: Size,
  late_from: Int,
  left: [Vehicle],
  whereabouts: Whereabouts,
) -> Tally {
  claim result.left_behind() == left.size
  claim result.in_lane + result.at_booth + result.in_queue
    == reckon(crossing.deck, late_from, left).stuck.size

  stuck = reckon(crossing.deck, late_from, left).stuck
  var tally = Tally {
    carried: crossing.carried(),
    aboard: crossing.length_used(),
    deck: crossing.deck_length(),
    no_room: left.size - stuck.size,
  }

  for vehicle in stuck {
    match whereabouts.place(vehicle, index) {
      :in_lane => tally.in_lane += 1
      :at_booth => tally.at_booth += 1
      :in_queue => tally.in_queue += 1
    }
  }

  tally
}

fn waits_by_arrival(day: Day, timetable: Timetable) -> List<Wait> {
  claim is_permutation(result, list_waits(day, timetable))
  claim every later in 0..result.size {
    every earlier in 0..later {
      result[earlier].vehicle.arrives <= result[later].vehicle.arrives
    }
  }

  list_waits(day, timetable).sorted_by(wait => (wait.vehicle.arrives, wait.vehicle.number))
}

spec fn was_left(wait: Wait, timetable: Timetable, index: Int) -> Bool {
  index < wait.gone
    and timetable.sailings.get(index) is some(sailing)
    and could_have_taken(wait.vehicle, sailing, timetable.cutoff)
}

spec fn left_by(waits: [Wait], timetable: Timetable, index: Int) -> [Vehicle] {
  waits.filter(wait => was_left(wait, timetable, index)).map(wait => wait.vehicle)
}

// Returns a tally for each of the day's sailings.
pub fn tally_sailings(day: Day, timetable: Timetable) -> List<Tally> {
  spec by_arrival = waits_by_arrival(day, timetable)
  claim result.size == timetable.sailings.size

  // Each sailing gives one reason for each vehicle that it left. The stuck ones are those that the
  // reckoning fits aboard, with that sailing's own deck and cutoff.
  claim every index, tally in result {
    tally.left_behind() == left_by(by_arrival, timetable, index).size
  }

  claim every index, tally in result {
    late_from = timetable.sailings[index].departs - timetable.cutoff
    tally.in_lane + tally.at_booth + tally.in_queue
      == reckon(
        day.crossings[index].deck,
        late_from,
        left_by(by_arrival, timetable, index),
      ).stuck.size
  }

  claim result.sum(tally => tally.left_behind())
    == list_waits(day, timetable).sum(wait => wait.misses(timetable))

  waits = waits_by_arrival(day, timetable)
  whereabouts = Whereabouts(day.log, waits.size)

  // Those that are `waiting` are kept from one sailing to the next, so that a busy timetable
  // doesn't go through the whole day's vehicles each time. They're among the first `seen`.
  var tallies = List<Tally>(), waiting = List<Wait>(), seen = 0
  for index, sailing in timetable.sailings {
    invariant 0 <= seen <= waits.size
    invariant waiting == waits[..seen].filter(wait => wait.gone >= index)
    invariant if index > 0 {
      every wait in waits[..seen] {
        wait.vehicle.arrives < timetable.sailings[index - 1].departs - timetable.cutoff
      }
    } else {
      seen == 0
    }

    late_from = timetable.late_from(sailing)
    in_time = waits.partition_point(wait => wait.vehicle.arrives < late_from)
    proof keeps_those_waiting(waits, seen, in_time, index)
    waiting.extend(waits[seen..in_time])
    waiting.retain(wait => wait.gone > index)
    seen = in_time

    left = waiting
      .filter(wait => sailing.can_carry(wait.vehicle.type_index, wait.vehicle.length))
      .map(wait => wait.vehicle)
    proof finds_those_left(waits, in_time, timetable, index)
    prove left == left_by(waits, timetable, index)
    tallies.push(tally_sailing(day.crossings[index], index, late_from, left, whereabouts))
  }

  proof sailings_add_up(tallies, waits, timetable)
  proof permutation_sum(waits, list_waits(day, timetable), wait => wait.misses(timetable))
  tallies
}

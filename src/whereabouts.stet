// Works out from a day's log where each vehicle stood as each ferry sailed.
import ./logbook { Entry }
import ./traffic { Vehicle }

// A vehicle is at its booth while it checks in and while it's held. The queue includes the road.
pub type Place = in_lane | at_booth | in_queue

// How many ferries had sailed when a vehicle moved on, or none if it never did. Times wouldn't do,
// since the next ferry's loading can move a vehicle in the very second that one leaves.
type Progress { left_queue: Size? = none, left_booth: Size? = none }

pub type Whereabouts { by_number: List<Progress> }

// The day's vehicles are numbered from 1 to `vehicle_count`.
pub fn Whereabouts.new(log: [Entry], vehicle_count: Size) -> Whereabouts {
  var by_number = List.filled(vehicle_count + 1, Progress {}), gone = Size(0)
  for entry in log {
    match entry.happening {
      :reached_booth(vehicle) => by_number[vehicle.number].left_queue = gone
      :parked(parking) | :released(parking) => by_number[parking.vehicle.number].left_booth = gone
      :sailed(_) => gone += 1
      :arrived(_) | :held(_) | :began_loading(_) | :boarded(_) | :road_blocked | :road_cleared => {}
    }
  }

  Whereabouts { by_number }
}

// The vehicle has to have been waiting as that ferry sailed.
pub fn Whereabouts.place(self, vehicle: Vehicle, sailing: Size) -> Place {
  Progress { left_queue, left_booth } = @by_number[vehicle.number]
  if left_booth is some(gone) and gone <= sailing { return :in_lane }
  if left_queue is some(gone) and gone <= sailing { :at_booth } else { :in_queue }
}

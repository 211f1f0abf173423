// Follows a day's log, to say how full the terminal is after each entry.
import ./logbook { Happening }
import ./units { Meters }

// The terminal as the log has left it so far. `lanes` has the length that's in use in each.
pub type Snapshot {
  pub readonly queue: Size = 0,
  pub readonly held: Size = 0,
  pub readonly lanes: List<Meters>,
}

pub fn Snapshot.new(lane_count: Size) -> Snapshot {
  Snapshot { lanes: List.filled(lane_count, Meters(0)) }
}

pub fn Snapshot.apply(edit self, happening: Happening) {
  match happening {
    :arrived(_) => @queue += 1
    :reached_booth(_) => @queue -= 1
    :held(_) => @held += 1
    :parked(parking) => @lanes[parking.lane] += parking.vehicle.length
    :released(parking) => {
      @held -= 1
      @lanes[parking.lane] += parking.vehicle.length
    }
    :boarded(boarding) => @lanes[boarding.lane] -= boarding.vehicle.length
    :began_loading(_) | :sailed(_) | :road_blocked | :road_cleared => {}
  }
}

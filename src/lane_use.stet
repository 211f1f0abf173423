// Measures from a day's log how much each holding lane was used.
import ./lanes { LanePlan }
import ./logbook { Entry }
import ./snapshot { Snapshot }
import ./traffic { Vehicle }
import ./units { Meters, Seconds }

// A lane is full while a vehicle that it could take when empty blocks a booth.
pub data LaneUse { peak: Meters = 0, full_time: Seconds = 0 }

// `held` counts the vehicles that block a booth, and that this lane could take when empty.
type Gauge {
  plan: read LanePlan,
  held: Size = 0,
  full_since: Seconds = 0,
  usage: LaneUse = LaneUse {},
}

fn Gauge.hold(edit self, vehicle: Vehicle, at: Seconds) {
  if not @plan.suits(vehicle.type_index, vehicle.length) { return }
  if @held == 0 { @full_since = at }
  @held += 1
}

fn Gauge.release(edit self, vehicle: Vehicle, at: Seconds) {
  if not @plan.suits(vehicle.type_index, vehicle.length) { return }
  @held -= 1
  if @held == 0 { @usage.full_time += at - @full_since }
}

fn Gauge.reading(self, closes: Seconds) -> LaneUse {
  still_full = if @held > 0 { closes - @full_since } else { 0 }
  LaneUse { ..@usage, full_time: @usage.full_time + still_full }
}

// Returns the use of each lane, on a day that ends at `closes`.
pub fn measure_lanes(plans: [LanePlan], log: [Entry], closes: Seconds) -> List<LaneUse> {
  var gauges = plans.map(plan => Gauge { plan })

  // The peaks are read from the same snapshots that a replay shows.
  var snapshot = Snapshot(plans.size)
  for entry in log {
    snapshot.apply(entry.happening)
    if entry.happening is :parked(parking) | :released(parking) {
      edit usage = gauges[parking.lane].usage
      usage.peak = max(usage.peak, snapshot.lanes[parking.lane])
    }

    if entry.happening is :held(vehicle) {
      for edit gauge in gauges { gauge.hold(vehicle, entry.at) }
    }

    if entry.happening is :released(parking) {
      for edit gauge in gauges { gauge.release(parking.vehicle, entry.at) }
    }
  }

  gauges.map(gauge => gauge.reading(closes))
}

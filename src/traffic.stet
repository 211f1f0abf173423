// Turns the traffic that's expected into one day's vehicles. Nothing here knows about layouts.
import ./draws { Draw, Stream }
import ./units { Length, Seconds, hour }

// A position in the port's list of vehicle types.
pub type TypeIndex = Size

// Check-in times follow a triangular distribution, whose peak is at `typical`.
pub data CheckIn { fastest: Seconds, typical: Seconds, slowest: Seconds }
  where fastest <= typical <= slowest, "must have fastest <= typical <= slowest"

pub data VehicleType { name: Text, length: Length, check_in: CheckIn }

// The upper limit is far beyond any port. It keeps a day's vehicles within memory.
pub type Rate = F64 where 0.0 <= it <= 100_000.0

// A steady flow of one part of the day. Flows that overlap add up.
pub data Flow { from: Seconds, to: Seconds, per_hour: Rate, mix: List<Share> }
  where from < to, mix.size > 0

pub data Share { type_index: TypeIndex, weight: Weight }
pub type Weight = u32 where it >= 1
pub type Percent = Int where 0 <= it <= 100

// `daily_swing` is the most that a whole day may be busier or quieter than expected.
pub data Traffic { types: List<VehicleType>, flows: List<Flow>, daily_swing: Percent }

// A vehicle brings its check-in time with it, so that it's the same in every layout.
pub data Vehicle {
  number: Size,
  type_index: TypeIndex,
  length: Length,
  arrives: Seconds,
  check_in: Seconds,
}

// The vehicle has its type's length, and a check-in time within its type's range.
pub spec fn Vehicle.is_true_to_type(self, types: [VehicleType]) -> Bool {
  types.get(@type_index) is some(its_type)
    and @length == its_type.length
    and its_type.check_in.fastest <= @check_in <= its_type.check_in.slowest
}

spec fn Flow.may_bring(self, type_index: Int, arrives: Int) -> Bool {
  @from <= arrives < @to and any share in @mix { share.type_index == type_index }
}

// The vehicle is true to its type, and comes with a flow that has that type in its mix.
pub spec fn Traffic.may_bring(self, vehicle: Vehicle) -> Bool {
  vehicle.is_true_to_type(@types)
    and any flow in @flows { flow.may_bring(vehicle.type_index, vehicle.arrives) }
}

// A vehicle may have come before this time, or else none ever comes.
pub spec fn Traffic.is_under_way_by(self, time: Int) -> Bool {
  (any flow in @flows { flow.per_hour > 0.0 and flow.from < time })
    or every flow in @flows { not (flow.per_hour > 0.0) }
}

// Returns the start of the earliest flow with more than 0 an hour.
pub fn Traffic.starts(self) -> Seconds? {
  claim every time: Int {
    @is_under_way_by(time) == (if result is some(start) { start < time } else { true })
  }

  @flows.filter(flow => flow.per_hour > 0.0).map(flow => flow.from).min()
}

// A type comes if it's in the mix of a flow with more than 0 an hour, however rare it is.
pub spec fn Traffic.ever_brings(self, type_index: Int) -> Bool {
  any flow in @flows {
    flow.per_hour > 0.0 and any share in flow.mix { share.type_index == type_index }
  }
}

pub fn Traffic.types_that_come(self) -> Set<TypeIndex> {
  claim every type_index: TypeIndex { result.has(type_index) == @ever_brings(type_index) }

  var coming = Set<TypeIndex>()
  for flow in @flows {
    if flow.per_hour > 0.0 {
      for share in flow.mix { coming.add(share.type_index) }
    }
  }

  coming
}

// Returns the day's vehicles in order of arrival, numbered from 1.
pub fn Traffic.vehicles(self, seed: u64, day: Int) -> List<Vehicle> {
  claim if succeeds {
    every vehicle in result { @may_bring(vehicle) }
  }

  claim if succeeds {
    every index, vehicle in result { vehicle.number == index + 1 }
  }

  claim if succeeds {
    every i in 1..result.size { result[i - 1].arrives <= result[i].arrives }
  }

  var arrivals = Stream(seed, day, :arrivals)
  var vehicle_types = Stream(seed, day, :vehicle_types)
  var check_in_times = Stream(seed, day, :check_in_times)
  busyness = 1.0 + F64(@daily_swing) / 100.0 * (2.0 * arrivals.draw() - 1.0)

  var vehicles = List<Vehicle>()
  for flow in @flows {
    for arrives in flow.arrival_times(busyness, edit arrivals) {
      type_index = flow.pick_type(vehicle_types.draw())
      vehicle_type = @types[type_index]
      check_in = vehicle_type.check_in.pick(check_in_times.draw())
      vehicles.push(Vehicle {
        number: 0,
        type_index,
        length: vehicle_type.length,
        arrives,
        check_in,
      })
    }
  }

  vehicles.sort_by_int(vehicle => vehicle.arrives)
  for index, edit vehicle in vehicles { vehicle.number = index + 1 }
  vehicles
}

// A Poisson process: the gaps between vehicles are exponential.
fn Flow.arrival_times(self, busyness: F64, edit stream: Stream) -> List<Seconds> {
  claim if succeeds {
    every time in result { @from <= time < @to }
  }

  per_second = @per_hour * busyness / F64(hour)
  var times = List<Seconds>(), time = F64(@from)
  if per_second == 0.0 { return times }
  loop {
    time -= (1.0 - stream.draw()).ln() / per_second
    if time >= F64(@to) { return times }
    times.push(time.floor().to_int(@from, @to - 1) else panic("the time is within the flow"))
  }
}

fn Flow.pick_type(self, draw: Draw) -> TypeIndex {
  claim any share in @mix { share.type_index == result }

  target = draw * F64(@mix.sum(share => Int(share.weight)))
  var reached = 0
  for share in @mix {
    reached += share.weight
    if target < F64(reached) { return share.type_index }
  }

  panic("a draw is below 1, so the target is below the total")
}

fn CheckIn.pick(self, draw: Draw) -> Seconds {
  claim @fastest <= result <= @slowest

  range = F64(@slowest - @fastest)
  rise = F64(@typical - @fastest)
  seconds = if draw * range < rise {
    F64(@fastest) + (draw * range * rise).sqrt()
  } else {
    F64(@slowest) - ((1.0 - draw) * range * (range - rise)).sqrt()
  }

  seconds.round().to_int(@fastest, @slowest) else panic("the time is within the triangle")
}

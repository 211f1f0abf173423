const highest_draw = 1.0 - F64.epsilon() / 2.0

fn cars_and_trucks() -> Traffic {
  mix: List<Share> = [Share { type_index: 0, weight: 3 }, Share { type_index: 1, weight: 1 }]
  Traffic {
    types: [
      VehicleType {
        name: "car",
        length: 5,
        check_in: CheckIn { fastest: 10, typical: 20, slowest: 60 },
      },
      VehicleType {
        name: "truck",
        length: 18,
        check_in: CheckIn { fastest: 90, typical: 90, slowest: 90 },
      },
    ],
    flows: [
      Flow { from: 6 * hour, to: 10 * hour, per_hour: 50.0, mix },
      Flow { from: 8 * hour, to: 9 * hour, per_hour: 100.0, mix },
    ],
    daily_swing: 0,
  }
}

fn is_near(actual: Int, expected: Int, percent: Int) -> Bool {
  (actual - expected).abs() * 100 <= expected * percent
}

test "the same seed and day give the same vehicles, in order" (seed: u64, day: u16) {
  traffic = cars_and_trucks()
  vehicles = traffic.vehicles(seed, day)
  expect traffic.vehicles(seed, day) == vehicles
  expect traffic.vehicles(seed, Int(day) + 1) != vehicles
  expect traffic.vehicles(seed +% 1, day) != vehicles
  expect vehicles.map(vehicle => vehicle.arrives).is_sorted()
  for index, vehicle in vehicles {
    expect vehicle.number == index + 1
    expect 6 * hour <= vehicle.arrives < 10 * hour
    expect vehicle.length == traffic.types[vehicle.type_index].length
  }
}

test "many days average out to the traffic that was described" {
  var all = List<Vehicle>()
  for day in 1..=200 { all.append(cars_and_trucks().vehicles(1, day)) }
  cars = all.filter(vehicle => vehicle.type_index == 0)

  expect is_near(all.size, 200 * 300, percent: 2)
  expect is_near(
    all.count(vehicle => 8 * hour <= vehicle.arrives < 9 * hour),
    200 * 150,
    percent: 2,
  )
  expect is_near(cars.size * 4, all.size * 3, percent: 1)
  expect is_near(cars.sum(car => car.check_in), cars.size * 30, percent: 1)  // (10 + 20 + 60) / 3
  expect all.all(vehicle => vehicle.type_index == 0 or vehicle.check_in == 90)
}

test "the daily swing makes whole days busier or quieter" {
  traffic = Traffic { ..cars_and_trucks(), daily_swing: 50 }
  var counts = List<Int>()
  for day in 1..=200 { counts.push(traffic.vehicles(1, day).size) }

  expect is_near(counts.sum(), 200 * 300, percent: 5)
  expect counts.all(count => 100 < count < 520)
  expect counts.any(count => count < 180) and counts.any(count => count > 420)
}

test "a new mix or new check-in times leave the arrivals alone" (seed: u64) {
  before = cars_and_trucks().vehicles(seed, 1)

  var slower = cars_and_trucks()
  slower.types[0].check_in = CheckIn { fastest: 100, typical: 200, slowest: 300 }
  expect slower.vehicles(seed, 1).map(v => (v.arrives, v.type_index))
    == before.map(v => (v.arrives, v.type_index))

  var only_trucks = cars_and_trucks()
  for edit flow in only_trucks.flows { flow.mix = [Share { type_index: 1, weight: 1 }] }
  expect only_trucks.vehicles(seed, 1).map(v => v.arrives) == before.map(v => v.arrives)
}

test "a flow of nothing brings no vehicles" {
  var traffic = cars_and_trucks()
  for edit flow in traffic.flows { flow.per_hour = each(0.0, 1e-310) }
  expect traffic.vehicles(1, 1) == []
}

test "any draw picks a check-in time within its range" (check_in: CheckIn, draw: Draw) {
  expect check_in.pick(0.0) == check_in.fastest
  expect check_in.fastest <= check_in.pick(draw) <= check_in.slowest
  expect check_in.pick(highest_draw) == check_in.slowest
}

test "the lowest and highest draws pick the first and last types" (flow: Flow) {
  expect flow.pick_type(0.0) == flow.mix[0].type_index
  expect flow.pick_type(highest_draw) == flow.mix[flow.mix.size - 1].type_index
}

test "arrivals, types and check-in times each come from their own stream" (seed: u64, day: u16) {
  var traffic = cars_and_trucks()
  traffic.flows.truncate(1)
  flow = traffic.flows[0]
  vehicles = traffic.vehicles(seed, day)

  var arrivals = Stream(seed, day, :arrivals)
  _ = arrivals.draw()  // The first draw is for the daily swing.
  expect vehicles.map(vehicle => vehicle.arrives) == flow.arrival_times(1.0, edit arrivals)

  var vehicle_types = Stream(seed, day, :vehicle_types)
  var check_in_times = Stream(seed, day, :check_in_times)
  for vehicle in vehicles {
    expect vehicle.type_index == flow.pick_type(vehicle_types.draw())
    expect vehicle.check_in
      == traffic.types[vehicle.type_index].check_in.pick(check_in_times.draw())
  }
}

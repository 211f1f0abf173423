import ./day { Timetable, play }
import ./samples { car, car_lane, layout_of, timetable_of }

// Returns where these vehicles stood at a sailing, in a terminal with one booth and room for a car.
fn places(timetable: Timetable, vehicles: [Vehicle], sailing: Size) -> List<Place> {
  log = play(layout_of([car_lane(5)]), timetable, vehicles).log
  vehicles.map(vehicle => Whereabouts(log, vehicles.size).place(vehicle, sailing))
}

test "a vehicle is at its booth while it checks in, and while it's held" {
  timetable = timetable_of([100], deck: [])
  vehicles = [car(1), car(2, check_in: each(10, 500)), car(3)]
  expect places(timetable, vehicles, sailing: 0) == [:in_lane, :at_booth, :in_queue]
}

test "a check-in that ends as the ferry leaves has moved its vehicle, and freed the booth" {
  timetable = timetable_of([100], deck: [])
  expect places(timetable, [car(1, check_in: 100), car(2)], sailing: 0) == [:in_lane, :at_booth]
  expect places(timetable, [car(1, check_in: 101), car(2)], sailing: 0) == [:at_booth, :in_queue]
}

test "the next ferry's loading doesn't change where a vehicle stood, even in the same second" {
  var timetable = timetable_of([100, 200], deck: [car_lane(5)], loading: 100)
  timetable.sailings[0].deck = []
  vehicles = [car(1), car(2), car(3), car(4)]
  expect places(timetable, vehicles, sailing: 0) == [:in_lane, :at_booth, :in_queue, :in_queue]
  expect places(timetable, vehicles, sailing: 1)[1..] == [:in_lane, :at_booth, :in_queue]
}

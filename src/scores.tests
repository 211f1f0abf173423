import ./day { play }
import ./samples { car, car_lane, layout_of, shared_lane, timetable_of, truck }

fn score_of(timetable: Timetable, vehicles: [Vehicle]) -> Score {
  score(play(layout_of([shared_lane(20)]), timetable, vehicles), timetable)
}

test "a small day, worked out by hand" {
  vehicles = [truck(1, arrives: 5), car(2, arrives: 6), truck(3, arrives: 7)]
  expect score_of(timetable_of([100, 200], deck: [shared_lane(20)]), vehicles) == Score {
    vehicles: 3,
    left_behind: 3,
    missed_a_sailing: 2,
    stranded: 1,
    total_wait: 95 + 194 + 193,
    longest_wait: 194,
    road_time: 93,
  }
}

test "a vehicle that arrives at the cutoff or later hasn't missed the sailing" {
  timetable = timetable_of([100, 200], deck: [shared_lane(20)], cutoff: 30)
  expect score_of(timetable, [car(1, arrives: 69, check_in: 50)]).left_behind == 1
  expect score_of(timetable, [car(1, arrives: 70, check_in: 50)]).left_behind == 0
}

test "a vehicle doesn't miss a ferry that could never carry it" {
  var timetable = timetable_of([100, 200], deck: [shared_lane(20)])
  timetable.sailings[0].deck = [each(car_lane(20), shared_lane(17))]
  expect score_of(timetable, [truck(1)])
    == Score { vehicles: 1, total_wait: 200, longest_wait: 200 }
}

test "vehicles stuck on the road are left behind, and block it until the day ends" {
  vehicles = [car(1, check_in: 500), truck(2, arrives: 40)]
  day_score = score_of(timetable_of([100, 200], deck: [shared_lane(50)]), vehicles)
  expect (day_score.left_behind, day_score.stranded, day_score.road_time) == (4, 2, 160)
}

test "each type has its own score, even if none came" {
  timetable = timetable_of([100, 200], deck: [shared_lane(20)])
  vehicles = [truck(1, arrives: 5), car(2, arrives: 6), truck(3, arrives: 7)]
  expect score_types(play(layout_of([shared_lane(20)]), timetable, vehicles), timetable, 3) == [
    Score { vehicles: 1, left_behind: 1, missed_a_sailing: 1, total_wait: 194, longest_wait: 194 },
    Score {
      vehicles: 2,
      left_behind: 2,
      missed_a_sailing: 1,
      stranded: 1,
      total_wait: 95 + 193,
      longest_wait: 193,
    },
    Score {},
  ]
}

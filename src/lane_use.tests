import ./day { Timetable, play }
import ./samples { car, car_lane, layout_of, shared_lane, timetable_of, truck, truck_lane }

fn use_of(plans: List<LanePlan>, timetable: Timetable, vehicles: [Vehicle]) -> List<LaneUse> {
  log = play(layout_of(plans, booths: 2), timetable, vehicles).log
  measure_lanes(plans, log, timetable.closes())
}

test "a vehicle that drives straight through a lane counts toward its peak" {
  timetable = timetable_of([100], deck: [shared_lane(50)], loading: 100)
  expect use_of([shared_lane(50)], timetable, [truck(1), car(2)]) == [LaneUse { peak: 18 }]
}

test "a held truck makes every lane full that could take it, and no other" {
  plans: List<LanePlan> = [truck_lane(18), shared_lane(20), shared_lane(17), car_lane(50)]
  trucks = [truck(1), truck(2), truck(3)]
  lanes = use_of(plans, timetable_of([100, 200], deck: [shared_lane(90)]), trucks)
  expect lanes.map(lane => Int(lane.full_time)) == [80, 80, 0, 0]
}

test "two held vehicles don't count twice, and one that's never freed counts until the last sailing" {
  trucks = [truck(1), truck(2), truck(3)]
  expect use_of([truck_lane(18)], timetable_of([100], deck: [shared_lane(20)]), trucks)
    == [LaneUse { peak: 18, full_time: 90 }]
}

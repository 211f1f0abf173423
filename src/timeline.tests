import ./day { play }
import ./samples { car, layout_of, shared_lane, small_port, timetable_of, truck }

fn small_day(shows_every_move: Bool) -> Text {
  timetable = timetable_of([1800, 4000], deck: [shared_lane(20.5)])
  cove = Port { ..port_file.read(small_port), timetable }
  layout = layout_of([shared_lane(20)])
  vehicles = [truck(1, arrives: 5), car(2, arrives: 6), truck(3, arrives: 7)]
  story(cove, layout, play(layout, timetable, vehicles), shows_every_move)
}

test "a timeline has what's notable, and the state every half hour" {
  expect small_day(shows_every_move: false) == """
        Time  Queue  Blocked   L1
                      booths  20m
    00:00:07      2        0    0  THE QUEUE REACHES THE ROAD
    00:00:25      1        1   18  car 2 finds no room, and blocks its booth
    00:30:00      1        1   18  Tern starts loading
    00:30:00      1        0    5  car 2 frees its booth for lane 1
    00:30:00      0        0    5  the road is clear
    00:30:00      0        0    5  Tern sails with 1 (18 of 20.5 m), leaving 2 behind
    00:30:10      0        1    5  truck 3 finds no room, and blocks its booth
    01:00:00      0        1    5
    01:06:40      0        1    5  Tern starts loading
    01:06:40      0        0   18  truck 3 frees its booth for lane 1
    01:06:40      0        0   18  Tern sails with 1 (5 of 20.5 m), leaving 1 behind

    """
}

test "every move can be shown" {
  lines = small_day(shows_every_move: true).lines()
  expect lines.filter(line => line.contains("truck 1")) == [
    "00:00:05      1        0    0  truck 1 arrives",
    "00:00:05      0        0    0  truck 1 reaches a booth",
    "00:00:15      2        0   18  truck 1 parks in lane 1",
    "00:30:00      1        1    0  truck 1 boards from lane 1 to deck lane 1",
  ]
}

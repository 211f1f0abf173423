import random
import ./samples { car_lane, shared_lane, small_port, small_port_with, truck_lane }
import ./units { hour }

test "a port is read, with its sailings in order" {
  cove = read(small_port)
  mix: List<Share> = [Share { type_index: 0, weight: 3 }, Share { type_index: 1, weight: 1 }]
  expect cove.traffic.flows == [Flow { from: 7 * hour, to: 530 * minute, per_hour: 20.0, mix }]
  expect cove.traffic.types.map(each => "{each.name} {each.length}") == ["car 5.00", "truck 18.00"]
  expect cove.traffic.types[1].check_in == CheckIn { fastest: 60, typical: 90, slowest: 200 }
  expect cove.timetable
    == samples.timetable_of([8 * hour, 9 * hour], [shared_lane(300)], cutoff: 600)
  expect cove.layouts == [
    Layout {
      name: "old",
      booths: 1,
      approach: 20,
      lanes: [car_lane(150), truck_lane(60)],
      loading: :first_come,
    },
    Layout {
      name: "new",
      booths: 1,
      approach: 20,
      lanes: [shared_lane(210)],
      loading: :longest_first,
    },
  ]
}

test "the order of a mix, and a repeat in `takes`, change nothing" {
  expect read(small_port_with(`"car": 3, "truck": 1`, `"truck": 1, "car": 3`)) == read(small_port)
  expect read(small_port_with(`["car"]`, `["car", "car"]`)) == read(small_port)
}

test "a lane is shared by the types that come, however rare they are" {
  (flow, shared_by) = each(
    (`"per_hour": 20, "mix": {"car": 3}`, [1, 0, 1]),
    (`"per_hour": 20, "mix": {"car": 4294967295, "truck": 1}`, [1, 1, 2]),
    (`"per_hour": 1e-300, "mix": {"truck": 1}`, [0, 1, 1]),
    (`"per_hour": 0, "mix": {"car": 3, "truck": 1}`, [0, 0, 0]),
  )

  cove = read(small_port_with(`"per_hour": 20, "mix": {"car": 3, "truck": 1}`, flow))
  plans = cove.layouts[0].lanes + cove.timetable.sailings[0].deck
  expect plans.map(plan => Int(plan.shared_by)) == shared_by
}

fn outcome(source: [u8]) -> Text {
  _ = read(source) catch e { return e.message }
  "accepted"
}

fn refusal(old_text: Str, new_text: Str) -> Text { outcome(small_port_with(old_text, new_text)) }

const small_flow = `{"from": "07:00", "to": "08:50", "per_hour": 20, "mix": {"car": 3, "truck": 1}}`

test "a port that couldn't give a fair trial is refused" {
  expect refusal(`"new"`, `"old"`) == `two layouts are named "old"`
  expect refusal(`"name": "truck"`, `"name": "car"`) == `two vehicle types are named "car"`
  expect refusal(`["car"]`, `["bus"]`) == `there's no vehicle type named "bus"`
  expect refusal(`"car": 3`, `"bus": 3`) == `there's no vehicle type named "bus"`
  expect refusal(`"09:00", "08:00"`, "") == "no ferry ever departs"
  expect refusal(`"08:00"`, `"9:00"`)
    == "the 09:00 and 09:00 sailings need the berth at the same time"
  expect refusal(`"departs"`, `"loading_minutes": 60, "departs"`) == "accepted"
  expect refusal(`"departs"`, `"loading_minutes": 61, "departs"`)
    == "the 08:00 and 09:00 sailings need the berth at the same time"
  expect refusal(`"departs"`, `"loading_minutes": 481, "departs"`)
    == "the 08:00 sailing would start loading before 00:00"
  expect refusal(`"length_m": 60`, `"length_m": 17.99`)
    == `layout "old" has no lane that can take a truck of 18.00 m`
  expect refusal(`"08:50"`, `"08:51"`)
    == "a car may arrive until 08:51, which isn't in time for any ferry that can carry it"
  expect refusal(`"length_m": 300`, `"length_m": 17`)
    == "a truck may arrive until 08:50, which isn't in time for any ferry that can carry it"
}

test "a port is refused just when a sailing leaves by the start of its traffic" (seed: u64) {
  var rng = random.new(seed)
  times = ["00:00", "00:30", "07:00", "07:01", "20:00", "24:30"]
  flows = List.filled_by(rng.below(4), _ => (times[rng.below(times.size)], rng.below(2)))
  departs = rng.sample(times, rng.below(3))

  flow_entries = flows.map(((from, per_hour)) => {
    "\{\"from\": \"{from}\", \"to\": \"25:00\", \"per_hour\": {per_hour}, \"mix\": \{\"car\": 1}}"
  })

  source = small_port_with(small_flow, flow_entries.join(", "))
    .replace(`"09:00", "08:00"`, departs.map(time => "\"{time}\", ").join("") + `"26:00"`)
  starts = flows.filter(flow => flow.1 > 0).map(flow => flow.0).min()
  if starts is some(start) and departs.first_where(time => time <= start) is some(lost) {
    expect outcome(source).starts_with("the {lost} sailing leaves before any traffic")
  } else {
    expect outcome(source) == "accepted"
  }
}

test "a sailing after midnight is named, even if it makes the port unfair in another way" {
  // Either leaves the last vehicles with no ferry, and 00:00 would also start loading too early.
  time = each("00:00", "00:30")
  expect refusal(`"departs": ["09:00"`, "\"loading_minutes\": 5, \"departs\": [\"{time}\"")
    == "the {time} sailing leaves before any traffic, which starts at 07:00. Times after midnight go on from 24:00"
}

test "names that read the same count as the same" {
  expect refusal(`"new"`, `"old "`) == `two layouts are named "old "`
  expect refusal(`"name": "truck"`, `"name": "Car"`) == `two vehicle types are named "Car"`

  // The accent is part of the letter in one name, and a character of its own in the other.
  accents = small_port_with(`"old"`, `"caf\u00e9"`).replace(`"new"`, `"cafe\u0301"`)
  expect read(accents) fails InvalidPort { .. }
}

test "a mix that names a type twice is refused, however it's typed" {
  expect refusal(`"car": 3`, `"CAR": 3, " Car": 1`) == `a mix names "car" twice`
  expect refusal(`"car": 3`, `"car": 3, "car": 1`) == `"traffic[0].mix.*, line 7": appears twice`
}

test "a bad value is refused, with its place in the file" {
  expect refusal(`"booths": 1`, `"booths": 0`) == `"layouts[0].booths": must be at least 1`
  expect refusal(`"booths"`, `"boths"`)
    == `"layouts[0]": line 11: boths isn't allowed here. Did you mean booths?`
  expect refusal(`"length_m": 5`, `"length_m": 0`)
    == `"vehicle_types[0].length_m": must be 0.01 to 100000`
  expect refusal(`"length_m": 5`, `"length_m": 5.001`)
    == `"vehicle_types[0].length_m": must have at most 2 digits after the point`
  expect refusal(`"per_hour": 20`, `"per_hour": -1`)
    == `"traffic[0].per_hour": must be 0.0 to 100000.0`
  expect refusal(`"typical": 20`, `"typical": 61`)
    == `"vehicle_types[0].check_in_seconds": must have fastest <= typical <= slowest`
  expect refusal(`"07:00"`, `"7am"`) == `"traffic[0].from": must be a time from 00:00 to 48:00`
  expect refusal(`"07:00"`, `"08:50"`) == `"traffic[0]": must end after it starts`
  expect refusal(`"Cove"`, `"\u001b[2J"`) == `"name": can't have control characters`
}

test "a damaged file is read or refused, and never panics" (position: u16, new_byte: u8?) {
  var source = copy small_port
  index = Int(position) % source.size
  if new_byte is some(byte) { source[index] = byte } else { source.truncate(index) }
  _ = read(source) catch _ { return }
}

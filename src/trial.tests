import random { Rng }
import ./report
import ./samples { small_port }

test "the same seed repeats, and more days only add to the earlier ones" (seed: u64) {
  cove = port_file.read(small_port)
  trial = run(cove, seed, days: 5)
  expect run(cove, seed, days: 5) == trial
  expect run(cove, seed, days: 8).scores_by_layout.map(scores => copy scores[..5])
    == trial.scores_by_layout
  expect run(cove, seed +% 1, days: 5).scores_by_layout != trial.scores_by_layout
}

test "a layout's scores don't depend on its rivals, or on its place in the file" (seed: u64) {
  cove = port_file.read(small_port)
  [old_scores, new_scores] =
    run(cove, seed, days: 5).scores_by_layout else panic("the port has two layouts")
  shuffled = Port { ..cove, layouts: [cove.layouts[1], cove.layouts[0], cove.layouts[1]] }
  expect run(shuffled, seed, days: 5).scores_by_layout == [new_scores, old_scores, new_scores]
  expect old_scores.map(day => day.vehicles) == new_scores.map(day => day.vehicles)
}

test "a replay is the very day that was scored" (seed: u64) {
  cove = port_file.read(small_port)
  for layout, scores in run(cove, seed, days: 4).scores_by_layout {
    for index, scored in scores {
      expect score(replay(cove, cove.layouts[layout], seed, index + 1), cove.timetable) == scored
    }
  }
}

test "ties for the worst day go to the road, and then to the earlier day" {
  bad = Score { left_behind: 5, road_time: 1 }
  expect worst_day([Score { road_time: 900 }, Score { left_behind: 5 }, bad, bad]) == 3
  expect worst_day([Score {}, Score {}]) == 1
}

const busy_types = [`"car"`, `"camper"`, `"truck"`]

// One lane is open to every type. Each of the `idle` types is let into some of the others.
fn some_lanes(edit rng: Rng, edit idle_rng: Rng, idle: [Text]) -> Text {
  var lanes: List<Text> = [`{"length_m": 30}`]
  for _ in 0..3 {
    var takes = rng.sample(busy_types, rng.below(4)).map(name => Text(name))
    for name in idle {
      if idle_rng.chance(0.5) { takes.push(name) }
    }

    lanes.push("\{\"length_m\": {rng.between(15, 40)}, \"takes\": [{takes.join(", ")}]}")
  }

  rng.shuffle(edit lanes)
  "[{lanes.join(", ")}]"
}

// The seed decides all but the `idle` types, which are in no flow, or in one with 0 an hour.
fn some_port(seed: u64, idle: [Text]) -> Port {
  var rng = random.new(seed), idle_rng = random.new(~seed)
  var types = busy_types.map(name => Text(name))
  var flows: List<Text> = [
    `{"from": "07:00", "to": "08:00", "per_hour": 30, "mix": {"car": 3, "camper": 1}}`,
    `{"from": "07:00", "to": "08:00", "per_hour": 6, "mix": {"truck": 1}}`,
  ]

  for name in idle {
    types.insert(idle_rng.below(types.size + 1), name)
    if idle_rng.chance(0.5) {
      flow = "\{\"from\": \"06:00\", \"to\": \"08:00\", \"per_hour\": 0, \"mix\": \{{name}: 1}}"
      flows.insert(idle_rng.below(flows.size + 1), flow)
    }
  }

  // The types get their lengths from their names, so that they differ.
  check_in = `"check_in_seconds": {"fastest": 10, "typical": 20, "slowest": 60}`
  entries = types.map(name => "\{\"name\": {name}, \"length_m\": {2 * name.size - 5}, {check_in}}")
  [deck, first, second] =
    List.filled_by(3, _ => some_lanes(edit rng, edit idle_rng, idle)) else panic("there are three")
  port_file.read("""
    \{
      "name": "Cove",
      "vehicle_types": [{entries.join(", ")}],
      "traffic": [{flows.join(", ")}],
      "ferries": [\{"name": "Tern", "departs": ["07:30", "08:00"], "deck": {deck}}],
      "layouts": [
        \{"name": "a", "booths": 1, "approach_m": 20, "lanes": {first}},
        \{"name": "b", "booths": 2, "approach_m": 20, "lanes": {second}}
      ]
    }
    """)
}

test "types that never come change nothing in a comparison, whichever lanes take them" (seed: u64) {
  plain = some_port(seed, idle: [])
  padded = some_port(seed, idle: [`"van"`, `"bus"`])
  plain_trial = run(plain, seed, days: 3)
  padded_trial = run(padded, seed, days: 3)
  expect padded_trial == plain_trial
  expect report.comparison(padded, padded_trial, none)
    == report.comparison(plain, plain_trial, none)
}

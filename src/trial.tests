import ./samples { small_port }

test "the same seed repeats, and more days only add to the earlier ones" (seed: u64) {
  cove = port_file.read(small_port)
  trial = run(cove, seed, days: 5)
  expect run(cove, seed, days: 5) == trial
  expect run(cove, seed, days: 8).scores.map(days => copy days[..5]) == trial.scores
  expect run(cove, seed +% 1, days: 5).scores != trial.scores
}

test "a layout's scores don't depend on its rivals, or on its place in the file" (seed: u64) {
  cove = port_file.read(small_port)
  [old_scores, new_scores] = run(cove, seed, days: 5).scores else panic("the port has two layouts")
  shuffled = Port { ..cove, layouts: [cove.layouts[1], cove.layouts[0], cove.layouts[1]] }
  expect run(shuffled, seed, days: 5).scores == [new_scores, old_scores, new_scores]
  expect old_scores.map(day => day.vehicles) == new_scores.map(day => day.vehicles)
}

test "a replay is the very day that was scored" (seed: u64) {
  cove = port_file.read(small_port)
  for layout, days in run(cove, seed, days: 4).scores {
    for index, scored in days {
      expect score(replay(cove, cove.layouts[layout], seed, index + 1), cove.timetable) == scored
    }
  }
}

test "ties for the worst day go to the road, and then to the earlier day" {
  bad = Score { left_behind: 5, road_time: 1 }
  expect worst_day([Score { road_time: 900 }, Score { left_behind: 5 }, bad, bad]) == 3
  expect worst_day([Score {}, Score {}]) == 1
}

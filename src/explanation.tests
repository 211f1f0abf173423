import ./samples { small_port }

test "an explanation plays the days of the trial, and its types add up on each" (seed: u64) {
  cove = port_file.read(small_port)
  accounts = run(cove, seed, days: 5).accounts
  expect accounts.map(account => account.days) == trial.run(cove, seed, days: 5).scores
  for account in accounts {
    for day, whole in account.days {
      expect account.types.sum(days => days[day].left_behind) == whole.left_behind
      expect account.types.sum(days => days[day].vehicles) == whole.vehicles
    }
  }
}

test "the sailings add up to what the trial left behind, and carry all but the stranded" (
  seed: u64,
) {
  cove = port_file.read(small_port)
  scores = trial.run(cove, seed, days: 5).scores
  for index, account in run(cove, seed, days: 5).accounts {
    days = scores[index]
    expect account.sailings.sum(tally => tally.left_behind()) == days.sum(day => day.left_behind)
    expect account.sailings.sum(tally => tally.carried)
      == days.sum(day => day.vehicles - day.stranded)
  }
}

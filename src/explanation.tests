import ./samples { small_port }

test "an explanation plays the days of the trial, and its types add up on each" (seed: u64) {
  cove = port_file.read(small_port)
  accounts = run(cove, seed, days: 5).accounts
  expect accounts.map(account => account.scores) == trial.run(cove, seed, days: 5).scores_by_layout
  for account in accounts {
    for day, whole in account.scores {
      expect account.scores_by_type.sum(scores => scores[day].left_behind) == whole.left_behind
      expect account.scores_by_type.sum(scores => scores[day].vehicles) == whole.vehicles
    }
  }
}

test "the sailings add up to what the trial left behind, and carry all but the stranded" (
  seed: u64,
) {
  cove = port_file.read(small_port)
  scores_by_layout = trial.run(cove, seed, days: 5).scores_by_layout
  for index, account in run(cove, seed, days: 5).accounts {
    scores = scores_by_layout[index]
    expect account.sailings.sum(tally => tally.left_behind()) == scores.sum(day => day.left_behind)
    expect account.sailings.sum(tally => tally.carried)
      == scores.sum(day => day.vehicles - day.stranded)
  }
}

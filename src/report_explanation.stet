// Words an explanation of who was left behind, when and why.
part of report

import ./tables

// With `only`, it shows just that layout, and the pairs that include it.
pub fn explanation(ferry_port: Port, explained: Explanation, only: Size?) -> Text {
  var sections: List<Text> = [opening(ferry_port, explained.seed, explained.accounts[0].scores)]
  for index, layout in ferry_port.layouts {
    if only is some(chosen) and chosen != index { continue }
    account = explained.accounts[index]
    sections.push("Layout \"{layout.name}\"\n")
    sections.push(by_type(ferry_port.traffic.types, account))
    sections.push(by_sailing(ferry_port.timetable.sailings, account))
    sections.push(by_lane(layout, ferry_port.traffic.types, account))
  }

  strictness =
    significance.strictness_for_types(ferry_port.layouts.size, ferry_port.traffic.types.size)
  for index, vehicle_type in ferry_port.traffic.types {
    title = "Left behind a day: {vehicle_type.name}"
    scores_by_layout = explained.accounts.map(account => account.scores_by_type[index])
    contest = Contest { names: layout_names(ferry_port), scores_by_layout, strictness }
    sections.push(pairs_table(contest, :left_behind, title, only))
  }

  warning = caution(explained.days)
  if not warning.is_empty() { sections.push(warning) }
  sections.join("\n")
}

fn by_type(types: [VehicleType], account: Account) -> Text {
  var rows: List<List<Text>> = [
    ["", "Vehicles", "Left behind", "Stranded", "Missed a", "Mean wait", "Longest wait"],
    ["Type", "a day", "a day", "a day", "sailing", "min", "min"],
  ]

  for index, scores in account.scores_by_type { rows.push(type_row(types[index].name, scores)) }
  rows.push(type_row("All types", account.scores))
  unicode.format_table(rows, [:left, :right, :right, :right, :right, :right, :right])
}

fn type_row(name: Str, scores: [Score]) -> List<Text> {
  var cells: List<Text> = [name, vehicles_a_day(scores)]
  cells + how_vehicles_fared(scores)
}

fn by_sailing(sailings: [Sailing], account: Account) -> Text {
  var rows: List<List<Text>> = [
    ["", "Carried", "Deck", "Left behind", "No room", "Stuck in", "Stuck at", "Stuck in"],
    ["Sailing", "a day", "used", "a day", "aboard", "a lane", "a booth", "the queue"],
  ]

  var total = Tally {}
  for index, tally in account.sailings {
    Sailing { departs, ferry, .. } = sailings[index]
    rows.push(sailing_row("{TimeOfDay { seconds: departs }} {ferry}", tally, account.scores.size))
    total.add(tally)
  }

  rows.push(sailing_row("All sailings", total, account.scores.size))
  unicode.format_table(rows, [:left, :right, :right, :right, :right, :right, :right, :right])
}

fn sailing_row(name: Str, tally: Tally, days: Size) -> List<Text> {
  deck_used = 100.0 * average(tally.aboard.units, tally.deck.units)
  [
    name,
    average(tally.carried, days).to_fixed(1),
    if tally.deck == 0 { "-" } else { "{deck_used.to_fixed(1)}%" },
    average(tally.left_behind(), days).to_fixed(2),
    average(tally.no_room, days).to_fixed(2),
    average(tally.in_lane, days).to_fixed(2),
    average(tally.at_booth, days).to_fixed(2),
    average(tally.in_queue, days).to_fixed(2),
  ]
}

fn by_lane(layout: Layout, types: [VehicleType], account: Account) -> Text {
  var rows: List<List<Text>> = [
    ["", "Length", "Mean peak", "Highest peak", "Full"],
    ["Lane", "m", "m", "m", "min a day", "Takes"],
  ]

  days = account.scores.size
  for index, totals in account.lanes {
    plan = layout.lanes[index]
    rows.push([
      "L{index + 1}",
      meters_text(plan.length),
      (F64(totals.sum_of_peaks) / F64(days)).to_fixed(1),
      meters_text(totals.highest_peak),
      minutes(average(totals.full_time, days)).to_fixed(2),
      plan.takes.sorted().map(type_index => types[type_index].name).join(", "),
    ])
  }

  unicode.format_table(rows, [:left, :right, :right, :right, :right, :left])
}

// Words an explanation of who was left behind, when and why.
part of report

// With `only`, it shows just that layout.
pub fn explanation(ferry_port: Port, explained: Explanation, only: Size?) -> Text {
  var sections: List<Text> = [opening(ferry_port, explained.seed, explained.accounts[0].days)]
  for index, layout in ferry_port.layouts {
    if only is some(chosen) and chosen != index { continue }
    account = explained.accounts[index]
    sections.push("Layout \"{layout.name}\"\n")
    sections.push(by_type(ferry_port.traffic.types, account))
  }

  warning = caution(explained.days)
  if not warning.is_empty() { sections.push(warning) }
  sections.join("\n")
}

fn by_type(types: [VehicleType], account: Account) -> Text {
  var rows: List<List<Text>> = [
    ["", "Vehicles", "Left behind", "Stranded", "Missed a", "Mean wait", "Longest wait"],
    ["Type", "a day", "a day", "a day", "sailing", "min", "min"],
  ]

  for index, days in account.types { rows.push(type_row(types[index].name, days)) }
  rows.push(type_row("All types", account.days))
  unicode.format_table(rows, [:left, :right, :right, :right, :right, :right, :right])
}

fn type_row(name: Str, days: [Score]) -> List<Text> {
  var cells: List<Text> = [name, vehicles_a_day(days)]
  cells + how_vehicles_fared(days)
}

// What `explain` prints.
import server/scenarios { run_command, write_file }
import ../main { case_port, expect_case, with_tool }
import ../samples { rows_of, small_port_with }

test "an explanation shows that trucks pay for a short shared lane" with scenarios {
  with_tool(() => expect_case("trucks_pay", "explain port.json"))
}

test "one day in which vehicles are left for all four reasons" with scenarios {
  with_tool(() => expect_case("four_reasons", "explain port.json --days 1 --seed 41"))
}

test "a truck whose room went to a latecomer was stuck" with scenarios {
  with_tool(
    () => expect_case(
      "latecomers_room",
      "explain port.json --layout 'one lane' --days 41",
      on: case_port("latecomer_in_front"),
    )
  )
}

test "one of three layouts, with odd lanes and a type that never comes" with scenarios {
  with_tool(() => expect_case("odd_lanes", "explain port.json --layout new --days 61 --seed 7"))
}

test "a type at 0 an hour doesn't change the choice of a deck lane, but is shown" with scenarios {
  with_tool(() => expect_case("van_on_deck", "explain port.json --layout 'second booth' --days 97"))
}

test "a single type is judged as strictly as three" with scenarios {
  with_tool(() => expect_case("one_type", "explain port.json --days 9"))
}

test "a figure with nothing to divide by is a dash" with scenarios {
  with_tool(() => expect_case("no_traffic", "explain port.json --layout b --days 499"))
}

test "a lane's peak is the most that a replay of every move shows in it" with scenarios {
  with_tool(() => {
    options = "cove.json --layout old --days 1 --seed {each(1..5)}"
    moves = run_command("replay {options} --every-move").stdout
      .lines()[7..]
      .filter(row => not row.is_empty())
    rows = run_command("explain {options}").stdout.lines().map(row => row.words().list())
    for lane in 1..=2 {
      row = rows.first_where(cells => cells.first() == "L{lane}") else panic("each lane has a row")
      expect row[3].to_int() == moves.filter_map(move => move.words().get(2 + lane)?.to_int()).max()
    }
  })
}

test "showing one layout only leaves lines out, and changes no figure" with scenarios {
  with_tool(() => {
    third =
      `"layouts": [{"name": "tiny", "booths": 1, "approach_m": 0, "lanes": [{"length_m": 18}]},`
    write_file("three.json", small_port_with(`"layouts": [`, third))
    name = each("tiny", "old", "new")
    whole = rows_of(run_command("explain three.json --days 20").stdout)
    shown = rows_of(run_command("explain three.json --days 20 --layout {name}").stdout)
    expect shown.all(line => whole.has(line))
    expect shown.filter(line => line.contains(" vs "))
      == whole.filter(line => line.contains(" vs ") and line.contains(name))
    expect shown.count(line => line.contains(" vs ")) == 4
  })
}

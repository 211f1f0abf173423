// What `replay` prints.
import server/scenarios { CommandResult, run_command }
import ../main { case_output, expect_case, with_tool }

test "the worst day, in full, and the same day by its number" with scenarios {
  with_tool(() => {
    worst = case_output("small_port_replay")
    expect run_command("replay cove.json --layout new --days 100")
      == CommandResult { stdout: worst }
    expect run_command("replay cove.json --layout new --day 4")
      == CommandResult { stdout: worst.replace(", the worst of 100", "") }
  })
}

test "a replay shows the first layout unless it's told otherwise, on any day" with scenarios {
  with_tool(() => {
    output = run_command("replay cove.json --day {Int.max_value()} --seed 7 --every-move").stdout
    expect output.starts_with("Cove, layout \"old\": day {Int.max_value()}, seed 7\n")
    expect output.contains(" 1 arrives\n")
  })
}

test "latecomers board last, in the policy's order" with scenarios {
  with_tool(() => expect_case("latecomers_last", "replay port.json --day 11 --every-move"))
}

test "a latecomer that got through the booths first can take the last room" with scenarios {
  with_tool(() => expect_case("latecomer_in_front", "replay port.json --day 6 --every-move"))
}

test "a timeline's clock goes on past 24:00" with scenarios {
  with_tool(() => expect_case("night_replay", "replay port.json --days 40 --seed 5"))
}

test "if nobody is ever left behind, the worst day is the longest on the road" with scenarios {
  with_tool(() => expect_case("worst_by_road", "replay port.json --days 30 --seed 3"))
}

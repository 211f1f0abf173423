// What a report says if it has too few days: that it needs more, and the caution.
import server/scenarios { run_command }
import ../main { expect_case, with_tool }
import ../samples { small_port }

test "too few days have no winner, and the report says why" with scenarios {
  with_tool(() => expect_case("small_port_10_days", "compare port.json --days 10", on: small_port))
}

test "a trial that's one day short of 500 ends with a caution, even with a winner" with scenarios {
  with_tool(
    () => expect_case("small_port_499_days", "compare port.json --days 499", on: small_port)
  )
}

test "an explanation opens and closes as the comparison does, and has its figures" with scenarios {
  with_tool(() => {
    compared = run_command("compare cove.json --days 20 --seed 3").stdout.lines()
    explained = run_command("explain cove.json --days 20 --seed 3 --layout new").stdout.lines()
    expect explained[0] == compared[0] and explained.last() == compared.last()
    expect explained.filter(line => line.starts_with("Layout")) == ["Layout \"new\""]
    expect explained[8].words().list()[3..] == compared[5].words().list()[1..6]
  })
}

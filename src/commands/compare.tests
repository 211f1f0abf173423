// What `compare` prints without a preference.
import server/scenarios
import ../main { case_port, expect_case, refusal, run_on, with_tool }
import ../samples { rows_of, small_port, small_port_with }

test "a comparison, in full" with scenarios {
  with_tool(() => expect_case("small_port_compare", "compare port.json --days 100", on: small_port))
}

test "leaving fewer behind by stranding more doesn't win" with scenarios {
  with_tool(() => expect_case("stranding_trade_off", "compare port.json"))
}

test "stranding alone can decide a trial" with scenarios {
  with_tool(() => expect_case("stranding_decides", "compare port.json"))
}

test "late trucks don't take the places of cars that were in time" with scenarios {
  with_tool(() => expect_case("late_trucks", "compare port.json"))
}

test "a type with no traffic doesn't change the choice of a holding lane" with scenarios {
  with_tool(() => expect_case("van_in_yard", "compare port.json"))
}

test "a port with no traffic has no waits and no winner" with scenarios {
  with_tool(() => {
    quiet = small_port_with(`"per_hour": 20`, `"per_hour": 0`)
    lines = rows_of(run_on(quiet, "compare port.json --days 20").stdout)
    expect lines[4] == "old 0.00 0.00 - - - 0.00"
    expect lines.last_items(2) == [
      "No winner: no layout stands clear of all the others.",
      "A trial of fewer than 500 days can miss rare bad days.",
    ]
  })
}

test "a type in a flow with 0 an hour still needs a lane" with scenarios {
  with_tool(() => {
    expect run_on(case_port("idle_bus"), "compare port.json")
      == refusal(`layout "today" has no lane that can take a bus of 12.00 m`)
  })
}

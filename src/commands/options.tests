// Which options each command takes.
import server/scenarios { CommandResult, run_command }
import ../main { with_tool }

test "only the three measures can be preferred, as they're spelled" with scenarios {
  with_tool(() => {
    word = each("waits", "left_behind", "road-time", "Road", "''")
    expect run_command("compare cove.json --prefer {word}") == CommandResult {
      exit_code: 2,
      stderr: "ferry-trials: --prefer must be left-behind, stranded or road (see --help)\n",
    }
  })
}

test "explain and replay take no preference" with scenarios {
  with_tool(() => {
    expect run_command("{each("explain", "replay")} cove.json --prefer road") == CommandResult {
      exit_code: 2,
      stderr: "ferry-trials: unknown option --prefer (see --help)\n",
    }
  })
}

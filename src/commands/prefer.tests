// What `compare --prefer` concludes.
import server/scenarios { CommandResult, run_command, write_file }
import ../main { case_output, case_port, expect_case, run_on, with_tool }
import ../samples { otter_bay, port_with }
import ../scores { Measure }

test "each preference has its own conclusion for the same trade-off" with scenarios {
  with_tool(() => {
    (word, name) = each(
      ("road", "otter_bay_prefer_road"),
      ("left-behind", "otter_bay_prefer_left_behind"),
      ("stranded", "otter_bay_prefer_stranded"),
    )

    expect_case(name, "compare port.json --prefer {word}", on: otter_bay)
  })
}

test "preferring fewer stranded settles a trade-off" with scenarios {
  with_tool(
    () => expect_case("prefer_stranded", "compare port.json --prefer stranded --days 200 --seed 3")
  )
}

test "a winner that didn't need the preference keeps its sentence" with scenarios {
  with_tool(() => expect_case("prefer_not_needed", "compare port.json --prefer road"))
}

test "a layout that wins anyway only gains the line that names the preference" with scenarios {
  with_tool(() => {
    (word, wording) = each(
      ("left-behind", "vehicles left behind"),
      ("stranded", "vehicles stranded"),
      ("road", "minutes on the road"),
    )

    expect run_command("compare cove.json --days 100 --prefer {word}") == CommandResult {
      stdout: case_output("small_port_compare")
        .replace("Winner:", "Preferred: fewer {wording}.\nWinner:"),
    }
  })
}

test "a winner that the preferred measure didn't decide says so" with scenarios {
  with_tool(() => expect_case("other_measures_decide", "compare port.json --prefer road --seed 2"))
}

test "each layout that was too close to call has its line, before the caution" with scenarios {
  with_tool(() => {
    roomy =
      port_with(otter_bay, [(`"booths": 2, "approach_m": 20`, `"booths": 2, "approach_m": 300`)])
    expect_case("two_too_close", "compare port.json --prefer stranded --days 120", on: roomy)
  })
}

test "a preference can rule a layout out without making a winner" with scenarios {
  with_tool(
    () => expect_case("prefer_rules_out", "compare port.json --prefer road --days 150 --seed 2")
  )
}

test "a preference doesn't make up for too few days" with scenarios {
  with_tool(() => expect_case("prefer_eight_days", "compare port.json --prefer road --days 8"))
}

test "preferring fewer left behind doesn't make a winner of stranding more" with scenarios {
  with_tool(() => {
    expect run_on(case_port("stranding_trade_off"), "compare port.json --prefer left-behind")
      == CommandResult {
        stdout: case_output("stranding_trade_off")
            .replace("No winner", "Preferred: fewer vehicles left behind.\nNo winner")
          + "Stranding outweighs the preference: cars first clearly strands more than trucks first.\n",
      }
  })
}

test "with no winner, the conclusion says where stranding outweighs the preference" with scenarios {
  with_tool(
    () => expect_case("prefer_outweighed", "compare port.json --prefer left-behind --days 300")
  )
}

test "a preference changes nothing above the conclusion" with scenarios {
  with_tool(() => {
    write_file("port.json", otter_bay)
    command = "compare port.json --days {each(1, 60)}"
    plain = run_command(command).stdout.split_text("\n\n").list()
    preferring =
      run_command("{command} --prefer {each(Measure.all)}").stdout.split_text("\n\n").list()
    expect plain.size == 6 and preferring.size == 6
    expect preferring[..5] == plain[..5]
  })
}

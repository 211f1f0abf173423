// Which sailing times a port may have, given its traffic's hours.
import server/scenarios
import ../main { case_port, expect_case, refusal, run_on, with_tool }
import ../samples { otter_bay, port_with }

test "a sailing that leaves by the time that the traffic starts is refused" with scenarios {
  with_tool(() => {
    (name, command, departs, starts) = each(
      ("after_midnight", "compare", "00:30", "20:00"),
      ("sails_as_traffic_starts", "replay", "07:00", "07:00"),
    )

    expect run_on(case_port(name), "{command} port.json") == refusal(
      "the {departs} sailing leaves before any traffic, which starts at {starts}. Times after midnight go on from 24:00"
    )
  })
}

test "a sailing after midnight is played if it's written from 24:00" with scenarios {
  with_tool(() => {
    mended = port_with(case_port("after_midnight"), [("00:30", "24:30")])
    today = run_on(mended, "compare port.json").stdout.lines()[4].words().list()
    expect today[0] == "today" and today[2] == "1.11"
  })
}

test "of several sailings before the traffic, the first that's listed is named" with scenarios {
  with_tool(() => {
    departs = `"10:00", "00:45", "00:44", "00:15"`
    early = port_with(otter_bay, [(`"08:00", "09:00", "10:00", "11:00", "12:00"`, departs)])
    expect run_on(early, "explain port.json") == refusal(
      "the 00:45 sailing leaves before any traffic, which starts at 07:00. Times after midnight go on from 24:00"
    )
  })
}

test "with no traffic, no sailing is too early" with scenarios {
  with_tool(() => expect_case("no_traffic_compare", "compare port.json"))
}

test "traffic that goes on past the last sailing's cutoff is refused" with scenarios {
  with_tool(() => {
    expect run_on(port_with(otter_bay, [("09:55", "11:56")]), "compare port.json") == refusal(
      "a car may arrive until 11:56, which isn't in time for any ferry that can carry it"
    )
  })
}

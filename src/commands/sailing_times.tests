// Which sailing times a port may have, given its traffic's hours.
import server/scenarios
import ../main { case_port, refusal, run_on, with_tool }
import ../samples { port_with }

test "a sailing that leaves by the time that the traffic starts is refused" with scenarios {
  with_tool(() => {
    (name, command, departs, starts) = each(
      ("after_midnight", "compare", "00:30", "20:00"),
      ("sails_as_traffic_starts", "replay", "07:00", "07:00"),
    )

    expect run_on(case_port(name), "{command} port.json") == refusal(
      "the {departs} sailing leaves before any traffic, which starts at {starts}. Times after midnight go on from 24:00"
    )
  })
}

test "a sailing after midnight is played if it's written from 24:00" with scenarios {
  with_tool(() => {
    mended = port_with(case_port("after_midnight"), [("00:30", "24:30")])
    today = run_on(mended, "compare port.json").stdout.lines()[4].words().list()
    expect today[0] == "today" and today[2] == "1.11"
  })
}

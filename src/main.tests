// These tests run the real main on a simulated machine, with the real C code.
import random { Rng }
import unicode
import server/scenarios { CommandResult, run_command, write_file }
import ./erand48 { Batch, Erand48, State }
import ./samples { otter_bay, port_with, rows_of, small_port, small_port_with }

// The machine starts with the small port in cove.json.
fn with_tool(scene: fn()) {
  scenarios.run(main, autostart: false, files: [], () => {
    write_file("cove.json", small_port)
    scene()
  })
}

// Runs a command with this port in port.json.
fn run_on(source: [u8], command: Str) -> CommandResult {
  write_file("port.json", source)
  run_command(command)
}

const cases = embed "../test/cases/"

fn case_file(name: Str) -> Text {
  (_, contents) = cases.first_where(file => file.0 == name) else panic("the case has this file")
  contents.utf8_lossy()
}

fn case_port(name: Str) -> Text { case_file("{name}.json") }
fn case_output(name: Str) -> Text { case_file("{name}.txt") }

// The command has to print the case's output. It runs `on` the port that's given, or else on the
// one with the case's name.
fn expect_case(name: Str, command: Str, on: [u8]? = none) {
  outcome = if on is some(source) {
    run_on(source, command)
  } else {
    run_on(case_port(name), command)
  }

  expect outcome == CommandResult { stdout: case_output(name) }
}

// What the tool gives if it refuses port.json.
fn refusal(message: Str) -> CommandResult {
  CommandResult { exit_code: 1, stderr: "ferry-trials: port.json: {message}\n" }
}

test "a comparison, in full" with scenarios {
  with_tool(() => expect_case("small_port_compare", "compare port.json --days 100", on: small_port))
}

test "leaving fewer behind by stranding more doesn't win" with scenarios {
  with_tool(() => expect_case("stranding_trade_off", "compare port.json"))
}

test "stranding alone can decide a trial" with scenarios {
  with_tool(() => expect_case("stranding_decides", "compare port.json"))
}

test "late trucks don't take the places of cars that were in time" with scenarios {
  with_tool(() => expect_case("late_trucks", "compare port.json"))
}

test "latecomers board last, in the policy's order" with scenarios {
  with_tool(() => expect_case("latecomers_last", "replay port.json --day 11 --every-move"))
}

test "a latecomer that got through the booths first can take the last room" with scenarios {
  with_tool(() => expect_case("latecomer_in_front", "replay port.json --day 6 --every-move"))
}

test "a type with no traffic doesn't change the choice of a holding lane" with scenarios {
  with_tool(() => expect_case("van_in_yard", "compare port.json"))
}

test "a type at 0 an hour doesn't change the choice of a deck lane, but is shown" with scenarios {
  with_tool(() => expect_case("van_on_deck", "explain port.json --layout 'second booth' --days 97"))
}

test "a sailing that leaves by the time that the traffic starts is refused" with scenarios {
  with_tool(() => {
    (name, command, departs, starts) = each(
      ("after_midnight", "compare", "00:30", "20:00"),
      ("sails_as_traffic_starts", "replay", "07:00", "07:00"),
    )

    expect run_on(case_port(name), "{command} port.json") == refusal(
      "the {departs} sailing leaves before any traffic, which starts at {starts}. Times after midnight go on from 24:00"
    )
  })
}

test "a sailing after midnight is played if it's written from 24:00" with scenarios {
  with_tool(() => {
    mended = port_with(case_port("after_midnight"), [("00:30", "24:30")])
    today = run_on(mended, "compare port.json").stdout.lines()[4].words().list()
    expect today[0] == "today" and today[2] == "1.11"
  })
}

test "each preference has its own conclusion for the same trade-off" with scenarios {
  with_tool(() => {
    (word, name) = each(
      ("road", "otter_bay_prefer_road"),
      ("left-behind", "otter_bay_prefer_left_behind"),
      ("stranded", "otter_bay_prefer_stranded"),
    )

    expect_case(name, "compare port.json --prefer {word}", on: otter_bay)
  })
}

test "preferring fewer stranded settles a trade-off" with scenarios {
  with_tool(
    () => expect_case("prefer_stranded", "compare port.json --prefer stranded --days 200 --seed 3")
  )
}

test "a winner that didn't need the preference keeps its sentence" with scenarios {
  with_tool(() => expect_case("prefer_not_needed", "compare port.json --prefer road"))
}

test "a winner that the preferred measure didn't decide says so" with scenarios {
  with_tool(() => expect_case("other_measures_decide", "compare port.json --prefer road --seed 2"))
}

test "a preference can rule a layout out without making a winner" with scenarios {
  with_tool(
    () => expect_case("prefer_rules_out", "compare port.json --prefer road --days 150 --seed 2")
  )
}

test "a preference doesn't make up for too few days" with scenarios {
  with_tool(() => expect_case("prefer_eight_days", "compare port.json --prefer road --days 8"))
}

test "preferring fewer left behind doesn't make a winner of stranding more" with scenarios {
  with_tool(() => {
    expect run_on(case_port("stranding_trade_off"), "compare port.json --prefer left-behind")
      == CommandResult {
        stdout: case_output("stranding_trade_off")
            .replace("No winner", "Preferred: fewer vehicles left behind.\nNo winner")
          + "Stranding outweighs the preference: cars first clearly strands more than trucks first.\n",
      }
  })
}

test "with no winner, the conclusion says where stranding outweighs the preference" with scenarios {
  with_tool(
    () => expect_case("prefer_outweighed", "compare port.json --prefer left-behind --days 300")
  )
}

test "a layout that wins anyway only gains the line that names the preference" with scenarios {
  with_tool(() => {
    (word, wording) = each(
      ("left-behind", "vehicles left behind"),
      ("stranded", "vehicles stranded"),
      ("road", "minutes on the road"),
    )

    expect run_command("compare cove.json --days 100 --prefer {word}") == CommandResult {
      stdout: case_output("small_port_compare")
        .replace("Winner:", "Preferred: fewer {wording}.\nWinner:"),
    }
  })
}

test "a preference changes nothing above the conclusion" with scenarios {
  with_tool(() => {
    write_file("port.json", otter_bay)
    command = "compare port.json --days {each(1, 60)}"
    plain = run_command(command).stdout.split_text("\n\n").list()
    preferring =
      run_command("{command} --prefer {each(Measure.all)}").stdout.split_text("\n\n").list()
    expect plain.size == 6 and preferring.size == 6
    expect preferring[..5] == plain[..5]
  })
}

test "only the three measures can be preferred, as they're spelled" with scenarios {
  with_tool(() => {
    word = each("waits", "left_behind", "road-time", "Road", "''")
    expect run_command("compare cove.json --prefer {word}") == CommandResult {
      exit_code: 2,
      stderr: "ferry-trials: --prefer must be left-behind, stranded or road (see --help)\n",
    }
  })
}

test "explain and replay take no preference" with scenarios {
  with_tool(() => {
    expect run_command("{each("explain", "replay")} cove.json --prefer road") == CommandResult {
      exit_code: 2,
      stderr: "ferry-trials: unknown option --prefer (see --help)\n",
    }
  })
}

test "an explanation shows that trucks pay for a short shared lane" with scenarios {
  with_tool(() => expect_case("trucks_pay", "explain port.json"))
}

test "one day in which vehicles are left for all four reasons" with scenarios {
  with_tool(() => expect_case("four_reasons", "explain port.json --days 1 --seed 41"))
}

test "a truck whose room went to a latecomer was stuck" with scenarios {
  with_tool(
    () => expect_case(
      "latecomers_room",
      "explain port.json --layout 'one lane' --days 41",
      on: case_port("latecomer_in_front"),
    )
  )
}

test "one of three layouts, with odd lanes and a type that never comes" with scenarios {
  with_tool(() => expect_case("odd_lanes", "explain port.json --layout new --days 61 --seed 7"))
}

test "a single type is judged as strictly as three" with scenarios {
  with_tool(() => expect_case("one_type", "explain port.json --days 9"))
}

test "a figure with nothing to divide by is a dash" with scenarios {
  with_tool(() => expect_case("no_traffic", "explain port.json --layout b --days 499"))
}

test "names are found however they're typed, and printed as they were defined" with scenarios {
  with_tool(
    () => expect_case("spellings", "replay port.json --layout 'caf\u{e9}\u{a0}side' --day 3")
  )
}

test "the layout today is found as Today" with scenarios {
  with_tool(() => {
    write_file("port.json", otter_bay)
    command = "{each("explain", "replay")} port.json --days 2 --layout"
    expect run_command("{command} Today")
      == CommandResult { stdout: run_command("{command} today").stdout }
  })
}

test "a zero-width space doesn't make a layout's name new" with scenarios {
  with_tool(() => {
    repeated = port_with(otter_bay, [(`"today"`, `"old"`), (`"second booth"`, `"old\u200b"`)])
    expect run_on(repeated, "compare port.json") == refusal("two layouts are named \"old\u{200b}\"")
  })
}

test "an unknown layout isn't explained" with scenarios {
  with_tool(() => {
    expect run_on(case_port("one_type"), "explain port.json --layout middle") == CommandResult {
      exit_code: 2,
      stderr: "ferry-trials: there's no layout named \"middle\", only \"small\", \"large\"\n",
    }
  })
}

test "the worst day, in full, and the same day by its number" with scenarios {
  with_tool(() => {
    worst = case_output("small_port_replay")
    expect run_command("replay cove.json --layout new --days 100")
      == CommandResult { stdout: worst }
    expect run_command("replay cove.json --layout new --day 4")
      == CommandResult { stdout: worst.replace(", the worst of 100", "") }
  })
}

test "a replay shows the first layout unless it's told otherwise, on any day" with scenarios {
  with_tool(() => {
    output = run_command("replay cove.json --day {Int.max_value()} --seed 7 --every-move").stdout
    expect output.starts_with("Cove, layout \"old\": day {Int.max_value()}, seed 7\n")
    expect output.contains(" 1 arrives\n")
  })
}

test "too few days have no winner, and the report says why" with scenarios {
  with_tool(() => expect_case("small_port_10_days", "compare port.json --days 10", on: small_port))
}

test "a trial that's one day short of 500 ends with a caution, even with a winner" with scenarios {
  with_tool(
    () => expect_case("small_port_499_days", "compare port.json --days 499", on: small_port)
  )
}

test "a port with no traffic has no waits and no winner" with scenarios {
  with_tool(() => {
    quiet = small_port_with(`"per_hour": 20`, `"per_hour": 0`)
    lines = rows_of(run_on(quiet, "compare port.json --days 20").stdout)
    expect lines[4] == "old 0.00 0.00 - - - 0.00"
    expect lines.last_items(2) == [
      "No winner: no layout stands clear of all the others.",
      "A trial of fewer than 500 days can miss rare bad days.",
    ]
  })
}

test "an explanation opens and closes as the comparison does, and has its figures" with scenarios {
  with_tool(() => {
    compared = run_command("compare cove.json --days 20 --seed 3").stdout.lines()
    explained = run_command("explain cove.json --days 20 --seed 3 --layout new").stdout.lines()
    expect explained[0] == compared[0] and explained.last() == compared.last()
    expect explained.filter(line => line.starts_with("Layout")) == ["Layout \"new\""]
    expect explained[8].words().list()[3..] == compared[5].words().list()[1..6]
  })
}

test "a lane's peak is the most that a replay of every move shows in it" with scenarios {
  with_tool(() => {
    options = "cove.json --layout old --days 1 --seed {each(1..5)}"
    moves = run_command("replay {options} --every-move").stdout
      .lines()[7..]
      .filter(row => not row.is_empty())
    rows = run_command("explain {options}").stdout.lines().map(row => row.words().list())
    for lane in 1..=2 {
      row = rows.first_where(cells => cells.first() == "L{lane}") else panic("each lane has a row")
      expect row[3].to_int() == moves.filter_map(move => move.words().get(2 + lane)?.to_int()).max()
    }
  })
}

test "showing one layout only leaves lines out, and changes no figure" with scenarios {
  with_tool(() => {
    third =
      `"layouts": [{"name": "tiny", "booths": 1, "approach_m": 0, "lanes": [{"length_m": 18}]},`
    write_file("three.json", small_port_with(`"layouts": [`, third))
    name = each("tiny", "old", "new")
    whole = rows_of(run_command("explain three.json --days 20").stdout)
    shown = rows_of(run_command("explain three.json --days 20 --layout {name}").stdout)
    expect shown.all(line => whole.has(line))
    expect shown.filter(line => line.contains(" vs "))
      == whole.filter(line => line.contains(" vs ") and line.contains(name))
    expect shown.count(line => line.contains(" vs ")) == 4
  })
}

test "explain refuses what compare and replay do" with scenarios {
  with_tool(() => {
    write_file("bad.json", small_port_with(`"new"`, `"old"`))
    expect run_command("explain bad.json") == run_command("compare bad.json")
    expect run_command("explain gone.json") == run_command("compare gone.json")
    expect run_command("explain cove.json --layout newer")
      == run_command("replay cove.json --layout newer")
    expect run_command("explain cove.json --days 0").exit_code == 2
    expect run_command("explain cove.json --seed -1").exit_code == 2
  })
}

test "a bad file or option stops the program" with scenarios {
  with_tool(() => {
    write_file("bad.json", small_port_with(`"new"`, `"old"`))
    expect run_command("compare bad.json") == CommandResult {
      exit_code: 1,
      stderr: "ferry-trials: bad.json: two layouts are named \"old\"\n",
    }

    expect run_command("compare gone.json") == CommandResult {
      exit_code: 1,
      stderr: "ferry-trials: \"gone.json\": no such file or folder\n",
    }

    expect run_command("replay cove.json --layout newer") == CommandResult {
      exit_code: 2,
      stderr: "ferry-trials: there's no layout named \"newer\", only \"old\", \"new\"\n",
    }

    expect run_command("compare cove.json --days 0").exit_code == 2
    expect run_command("compare cove.json --seed -1").exit_code == 2
  })
}

test "a bad number from C stops the program, with no results" with scenarios {
  with_tool(() => {
    next_state = State { low: 0, middle: 0, high: 0 }
    Erand48.generate.answer_next(Batch { numbers: List.filled(256, 1.5), next_state })
    expect run_command(each("compare cove.json", "explain cove.json")) == CommandResult {
      exit_code: 4,
      stderr: "ferry-trials: erand48 gave 1.5, which isn't at least 0 and below 1\n",
    }
  })
}

// Returns a way to type the name that doesn't make it another name.
fn some_spelling(edit rng: Rng, name: Str) -> Text {
  ends = ["", "", " ", "\u{a0}", "\u{200b} "]
  var typed = Text(ends[rng.below(ends.size)])
  for c in (if rng.chance(0.5) { unicode.nfd(name) } else { unicode.nfc(name) }).chars {
    if c == ' ' and rng.chance(0.5) {
      typed.add("\u{a0}")
    } else {
      typed.push_char(if rng.chance(0.2) { unicode.upper_char(c) } else { c })
    }

    if rng.chance(0.1) { typed.add("\u{200b}") }
  }

  typed + ends[rng.below(ends.size)]
}

// Reads the small port with these changes, or returns none if it's refused.
fn accepted(changes: [(Text, Text)]) -> Port? {
  port_file.read(port_with(small_port, changes)) catch _ { return none }
}

test "a name is found just when it would be refused as a repeat" (seed: u64) {
  var rng = random.new(seed)
  words = ["caf\u{e9} van", "cafe van", "caf\u{e9}van"]
  (one, other) = (words[0], words[if rng.chance(0.5) { 0 } else { rng.below(words.size) }])
  defined = some_spelling(edit rng, one)
  typed = some_spelling(edit rng, other)
  is_same = one == other
  (first, second) = ("\"{defined}\"", "\"{typed}\"")

  expect (accepted([(`"old"`, first), (`"new"`, second)]) is none) == is_same
  renamed = accepted([(`"new"`, first)]) else panic("the port is fair")
  found = find_layout(renamed, typed) catch _ { -1 }
  expect found == (if is_same { 1 } else { -1 })

  // The car has the first name, and the truck, the mix or the lane has the second.
  expect (accepted([(`"car"`, first), (`"truck"`, second)]) is none) == is_same
  expected = if is_same { accepted([(`"car"`, first)]) } else { none }
  expect accepted([(`"car": 3`, "{second}: 3"), (`"car"`, first)]) == expected
  expect accepted([(`["car"]`, "[{second}]"), (`"car"`, first)]) == expected

  // Naming it both ways counts once in a lane, and is refused in a mix.
  expect accepted([(`["car"]`, "[{first}, {second}]"), (`"car"`, first)]) == expected
  expect accepted([(`"car": 3`, "{first}: 3, {second}: 3"), (`"car"`, first)]) is none
}

// Runs the real main on a simulated machine, with the real C code. The tests here are of how any
// command stops. Those in commands/ use the same helpers, and have a file for each topic.
import server/scenarios { CommandResult, run_command, write_file }
import ./erand48 { Batch, Erand48, State }
import ./samples { small_port, small_port_with }

// The machine starts with the small port in cove.json.
pub fn with_tool(scene: fn()) {
  scenarios.run(main, autostart: false, files: [], () => {
    write_file("cove.json", small_port)
    scene()
  })
}

// Runs a command with this port in port.json.
pub fn run_on(source: [u8], command: Str) -> CommandResult {
  write_file("port.json", source)
  run_command(command)
}

const cases = embed "../test/cases/"

fn case_file(name: Str) -> Text {
  (_, contents) = cases.first_where(file => file.0 == name) else panic("the case has this file")
  contents.utf8_lossy()
}

pub fn case_port(name: Str) -> Text { case_file("{name}.json") }
pub fn case_output(name: Str) -> Text { case_file("{name}.txt") }

// The command has to print the case's output. It runs `on` the port that's given, or else on the
// one with the case's name.
pub fn expect_case(name: Str, command: Str, on: [u8]? = none) {
  outcome = if on is some(source) {
    run_on(source, command)
  } else {
    run_on(case_port(name), command)
  }

  expect outcome == CommandResult { stdout: case_output(name) }
}

// What the tool gives if it refuses port.json.
pub fn refusal(message: Str) -> CommandResult {
  CommandResult { exit_code: 1, stderr: "ferry-trials: port.json: {message}\n" }
}

// Returns the position of the layout that `--layout` would choose.
pub fn layout_found(ferry_port: Port, name: Str) -> Size? {
  find_layout(ferry_port, name) catch _ { return none }
}

test "a bad file or option stops the program" with scenarios {
  with_tool(() => {
    write_file("bad.json", small_port_with(`"new"`, `"old"`))
    expect run_command("compare bad.json") == CommandResult {
      exit_code: 1,
      stderr: "ferry-trials: bad.json: two layouts are named \"old\"\n",
    }

    expect run_command("compare gone.json") == CommandResult {
      exit_code: 1,
      stderr: "ferry-trials: \"gone.json\": no such file or folder\n",
    }

    expect run_command("replay cove.json --layout newer") == CommandResult {
      exit_code: 2,
      stderr: "ferry-trials: there's no layout named \"newer\", only \"old\", \"new\"\n",
    }

    expect run_command("compare cove.json --days 0").exit_code == 2
    expect run_command("compare cove.json --seed -1").exit_code == 2
  })
}

test "explain refuses what compare and replay do" with scenarios {
  with_tool(() => {
    write_file("bad.json", small_port_with(`"new"`, `"old"`))
    expect run_command("explain bad.json") == run_command("compare bad.json")
    expect run_command("explain gone.json") == run_command("compare gone.json")
    expect run_command("explain cove.json --layout newer")
      == run_command("replay cove.json --layout newer")
    expect run_command("explain cove.json --days 0").exit_code == 2
    expect run_command("explain cove.json --seed -1").exit_code == 2
  })
}

test "a bad number from C stops the program, with no results" with scenarios {
  with_tool(() => {
    next_state = State { low: 0, middle: 0, high: 0 }
    Erand48.generate.answer_next(Batch { numbers: List.filled(256, 1.5), next_state })
    expect run_command(each("compare cove.json", "explain cove.json")) == CommandResult {
      exit_code: 4,
      stderr: "ferry-trials: erand48 gave 1.5, which isn't at least 0 and below 1\n",
    }
  })
}

// How the names of layouts and types are found, and which count as repeats.
import random { Rng }
import unicode
import server/scenarios { CommandResult, run_command, write_file }
import ../main { case_port, expect_case, layout_found, refusal, run_on, with_tool }
import ../port_file { Port }
import ../samples { otter_bay, port_with, small_port }

test "names are found however they're typed, and printed as they were defined" with scenarios {
  with_tool(
    () => expect_case("spellings", "replay port.json --layout 'caf\u{e9}\u{a0}side' --day 3")
  )
}

test "the layout today is found as Today" with scenarios {
  with_tool(() => {
    write_file("port.json", otter_bay)
    command = "{each("explain", "replay")} port.json --days 2 --layout"
    expect run_command("{command} Today")
      == CommandResult { stdout: run_command("{command} today").stdout }
  })
}

test "a zero-width space doesn't make a layout's name new" with scenarios {
  with_tool(() => {
    repeated = port_with(otter_bay, [(`"today"`, `"old"`), (`"second booth"`, `"old\u200b"`)])
    expect run_on(repeated, "compare port.json") == refusal("two layouts are named \"old\u{200b}\"")
  })
}

test "a mix that names a type in two ways is refused" with scenarios {
  with_tool(() => {
    repeated = port_with(otter_bay, [(`"truck": 1`, `"truck": 1, "Car ": 2`)])
    expect run_on(repeated, "replay port.json") == refusal(`a mix names "car" twice`)
  })
}

test "an unknown layout isn't explained" with scenarios {
  with_tool(() => {
    expect run_on(case_port("one_type"), "explain port.json --layout middle") == CommandResult {
      exit_code: 2,
      stderr: "ferry-trials: there's no layout named \"middle\", only \"small\", \"large\"\n",
    }
  })
}

// Returns a way to type the name that doesn't make it another name.
fn some_spelling(edit rng: Rng, name: Str) -> Text {
  ends = ["", "", " ", "\u{a0}", "\u{200b} "]
  var typed = Text(ends[rng.below(ends.size)])
  for c in (if rng.chance(0.5) { unicode.nfd(name) } else { unicode.nfc(name) }).chars {
    if c == ' ' and rng.chance(0.5) {
      typed.add("\u{a0}")
    } else {
      typed.push_char(if rng.chance(0.2) { unicode.upper_char(c) } else { c })
    }

    if rng.chance(0.1) { typed.add("\u{200b}") }
  }

  typed + ends[rng.below(ends.size)]
}

// Reads the small port with these changes, or returns none if it's refused.
fn accepted(changes: [(Text, Text)]) -> Port? {
  port_file.read(port_with(small_port, changes)) catch _ { return none }
}

test "a name is found just when it would be refused as a repeat" (seed: u64) {
  var rng = random.new(seed)
  words = ["caf\u{e9} van", "cafe van", "caf\u{e9}van"]
  (one, other) = (words[0], words[if rng.chance(0.5) { 0 } else { rng.below(words.size) }])
  defined = some_spelling(edit rng, one)
  typed = some_spelling(edit rng, other)
  is_same = one == other
  (first, second) = ("\"{defined}\"", "\"{typed}\"")

  expect (accepted([(`"old"`, first), (`"new"`, second)]) is none) == is_same
  renamed = accepted([(`"new"`, first)]) else panic("the port is fair")
  expect layout_found(renamed, typed) == (if is_same { 1 } else { none })

  // The car has the first name, and the truck, the mix or the lane has the second.
  expect (accepted([(`"car"`, first), (`"truck"`, second)]) is none) == is_same
  expected = if is_same { accepted([(`"car"`, first)]) } else { none }
  expect accepted([(`"car": 3`, "{second}: 3"), (`"car"`, first)]) == expected
  expect accepted([(`["car"]`, "[{second}]"), (`"car"`, first)]) == expected

  // Naming it both ways counts once in a lane, and is refused in a mix.
  expect accepted([(`["car"]`, "[{first}, {second}]"), (`"car"`, first)]) == expected
  expect accepted([(`"car": 3`, "{first}: 3, {second}: 3"), (`"car"`, first)]) is none
}

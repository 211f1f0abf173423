// ferry-trials: plays the same traffic through competing layouts of a ferry terminal.
//
// It exits with 1 for a bad port file, 2 for a bad command line, 3 if its output was lost, and 4 if
// C gave a bad random number.
import cli
import io
import system
import ./draws
import ./erand48 { Erand48 }
import ./explanation
import ./names { key_of }
import ./port_file { Port }
import ./report
import ./scores { Measure }
import ./timeline { WhichDay }
import ./trial { DayCount, DayNumber }

// C's numbers only come in through the one function that checks them.
claim never uses Erand48 except [draws.Stream.refill]

// All the commands have the same defaults, so that they're about the same days.
const default_days = 500
const default_seed: u64 = 1

// Plays the same simulated traffic through competing ferry terminal layouts.
type Command =
  | compare(port_file: cli.File, Compare)  // score every layout, and say whether one wins
  | explain(port_file: cli.File, Explain)  // show who is left behind, when and why
  | replay(port_file: cli.File, Replay)    // show a layout's worst day as a timeline

data Compare {
  prefer: Measure?,               // what settles a trade-off: left-behind, stranded or road
  days: DayCount = default_days,  // how many days to play
  seed: u64 = default_seed,       // the same seed gives the same days
}

data Explain {
  layout: Text?,                  // the layout to show, if not all of them
  days: DayCount = default_days,  // how many days to play
  seed: u64 = default_seed,       // the same seed gives the same days
}

data Replay {
  layout: Text?,                  // the layout to show, if not the first
  days: DayCount = default_days,  // how many days to search for the worst
  seed: u64 = default_seed,       // the same seed gives the same days
  day: DayNumber?,                // show this day and not the worst
  every_move: Bool,               // show each vehicle's every move
}

Command is cli.Cli
Compare is cli.Cli { prefer as "--prefer MEASURE" }
Explain is cli.Cli { layout as "--layout NAME" }
Replay is cli.Cli { layout as "--layout NAME" }

type Failure { exit_code: u8, message: LogLine }

fn read_port(file: cli.File) -> Port {
  source = io.read(file.path()) catch e { fail Failure { exit_code: 1, message: "{e}" } }
  port_file.read(source) catch e { fail Failure { exit_code: 1, message: "{file}: {e}" } }
}

fn find_layout(ferry_port: Port, name: Str) -> Size {
  ferry_port.layouts.find_where(layout => key_of(layout.name) == key_of(name)) else {
    names = ferry_port.layouts.map(layout => "\"{layout.name}\"").join(", ")
    message = system.unquoted_line("there's no layout named \"{name}\", only {names}")
    fail Failure { exit_code: 2, message }
  }
}

fn explain(ferry_port: Port, options: Explain) -> Text {
  // What's explained is this port, with the seed and the days that were asked for.
  claim before report.explanation(reported, results, _) {
    identical(reported, ferry_port)
      and last explanation.run(tried, seed, days) returned played
      and identical(tried, ferry_port)
      and played == results
      and seed == options.seed
      and days == options.days
  }

  only: Size? = if options.layout is some(name) { find_layout(ferry_port, name) } else { none }
  report.explanation(ferry_port, explanation.run(ferry_port, options.seed, options.days), only)
}

fn replay(ferry_port: Port, options: Replay) -> Text {
  // The day that's replayed is the one that was asked for, or else the worst of this layout's.
  claim before trial.replay(replayed, layout, seed, day) {
    identical(replayed, ferry_port)
      and seed == options.seed
      and any index, listed in ferry_port.layouts {
        listed == layout
          and (if options.layout is some(name) {
            key_of(listed.name) == key_of(name)
          } else {
            index == 0
          })
          and if options.day is some(asked) {
            day == asked
          } else {
            last trial.run(tried, run_seed, days) returned played
              and identical(tried, ferry_port)
              and run_seed == seed
              and days == options.days
              and day == trial.worst_day(played.scores_by_layout[index])
          }
      }
  }

  // What's reported is the day that was replayed, under its own port and layout.
  claim before timeline.tell(reported, named, shown, _, _) {
    identical(reported, ferry_port)
      and last trial.replay(_, layout, _, _) returned played
      and named == layout
      and shown == played
  }

  index = if options.layout is some(name) { find_layout(ferry_port, name) } else { 0 }
  day_number = options.day
    else trial.worst_day(trial.run(ferry_port, options.seed, options.days).scores_by_layout[index])
  worst_of: DayCount? = if options.day is none { options.days } else { none }
  which = WhichDay { number: day_number, seed: options.seed, worst_of }

  layout = ferry_port.layouts[index]
  played = trial.replay(ferry_port, layout, options.seed, day_number)
  timeline.tell(ferry_port, layout, played, which, options.every_move)
}

fn run(command: Command) -> Text {
  // What's compared is the trial of this port, with the seed, the days and the preference that were
  // asked for.
  claim before report.comparison(reported, results, preferred) {
    command is :compare(_, options)
      and last trial.run(tried, seed, days) returned played
      and identical(tried, reported)
      and played == results
      and seed == options.seed
      and days == options.days
      and preferred == options.prefer
  }

  match command {
    :compare(file, options) => {
      ferry_port = read_port(file)
      results = trial.run(ferry_port, options.seed, options.days)
      report.comparison(ferry_port, results, options.prefer)
    }
    :explain(file, options) => explain(read_port(file), options)
    :replay(file, options) => replay(read_port(file), options)
  }
}

fn main() -> u8 {
  command = cli.read<Command>("ferry-trials") catch e { return cli.report(e) }
  output = run(command) catch e {
    return match e {
      Failure(failure) => io.report(failure.exit_code, "ferry-trials: {failure.message}")
      draws.BadDraw(bad) => io.report(4, "ferry-trials: {bad}")
    }
  }

  io.with_stdout(print => print(output)) catch e {
    return io.report(3, "ferry-trials: the output is incomplete: {e}")
  }

  0
}

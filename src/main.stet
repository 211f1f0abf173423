// ferry-trials: plays the same traffic through competing layouts of a ferry terminal.
//
// It exits with 1 for a bad port file, 2 for a bad command line, 3 if its output was lost, and 4 if
// C gave a bad random number.
import cli
import io
import ./draws
import ./port_file { Port }
import ./report
import ./trial { DayCount }

// Plays the same simulated traffic through competing ferry terminal layouts.
type Command =
  | compare(port_file: cli.File, Compare)  // score every layout, and say whether one wins

data Compare {
  days: DayCount = 500,  // how many days to play
  seed: u64 = 1,         // the same seed gives the same days
}

Command is cli.Cli

type Failure { exit_code: u8, message: LogLine }

fn read_port(file: cli.File) -> Port {
  source = io.read(file.path()) catch e { fail Failure { exit_code: 1, message: "{e}" } }
  port_file.read(source) catch e { fail Failure { exit_code: 1, message: "{file}: {e}" } }
}

fn run(command: Command) -> Text {
  match command {
    :compare(file, options) => {
      ferry_port = read_port(file)
      report.comparison(ferry_port, trial.run(ferry_port, options.seed, options.days))
    }
  }
}

fn main() -> u8 {
  command = cli.read<Command>("ferry-trials") catch e { return cli.report(e) }
  output = run(command) catch e {
    return match e {
      Failure(failure) => io.report(failure.exit_code, "ferry-trials: {failure.message}")
      draws.BadDraw(bad) => io.report(4, "ferry-trials: {bad}")
    }
  }

  io.with_stdout(print => print(output)) catch e {
    return io.report(3, "ferry-trials: the output is incomplete: {e}")
  }

  0
}

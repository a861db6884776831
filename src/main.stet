// The command: it reads the arguments and the level, prints, and chooses the exit code.
import cli
import io
import system
import ./levels { Level }
import ./odds
import ./plans { Keeping, Plan }
import ./report
import ./sweep

// Counts the ways to fill a tile-matching level with no three of one color in a line.
data Options {
  memory: Positive = 4000,  // refuse a level that needs more megabytes than this
  command: Command,
}

type Positive = Int where it >= 1

type Command =
  | count(level: cli.FileOrDash)              // print how many fillings have no line
  | odds(level: cli.FileOrDash, OddsOptions)  // print each cell's color odds among those fillings

data OddsOptions {
  exact: Bool,  // print numbers of fillings, and not percentages
}

Options is cli.Cli { memory as "--memory MB", command as "COMMAND" }

table Exit    | code: u8 {
  bad_input   | 2
  no_filling  | 3
  output_lost | 4
}

// Why a run stopped early, and what to tell the user.
data Failure { exit: Exit, message: Text }

fn read_level(file: cli.FileOrDash) -> Level {
  bytes = io.reader_or_stdin(file.path()).read_all() catch e {
    fail Failure { exit: :bad_input, message: "{e}" }
  }

  levels.parse(bytes.utf8_lossy()) catch e {
    fail Failure { exit: :bad_input, message: "line {e.line_number}: {e.problem.message}" }
  }
}

fn plan_sweep(level: Level, keeping: Keeping, max_megabytes: Int) -> Plan {
  plans.choose(level, keeping, max_megabytes) catch e {
    message = match e {
      :too_wide => "this level is too wide to sweep in either direction"
      :needs_megabytes(needed) =>
        "this level needs about {needed} MB, and --memory allows {max_megabytes}"
    }

    fail Failure { exit: :bad_input, message }
  }
}

fn print(text: Str) {
  io.with_stdout(add => add(text)) catch e {
    fail Failure { exit: :output_lost, message: "the output is incomplete: {e.text()}" }
  }
}

fn no_filling() -> Failure {
  Failure { exit: :no_filling, message: "every way to fill this level has a ready-made line" }
}

fn print_count(level: Level, max_megabytes: Int) {
  plan = plan_sweep(level, :latest_row, max_megabytes)
  print("{sweep.count(plan.level)}\n")
}

fn print_odds(level: Level, options: OddsOptions, max_megabytes: Int) {
  found = odds.of(plan_sweep(level, :every_row, max_megabytes))
  if found.fillings.is_zero() { fail no_filling() }
  print(report.odds_text(level, found, options.exact))
}

fn run(options: Options) {
  match options.command {
    :count(file) => print_count(read_level(file), options.memory)
    :odds(file, odds_options) => print_odds(read_level(file), odds_options, options.memory)
  }
}

fn main() -> u8 {
  options = cli.read<Options>("quiet-boards") catch e { return cli.report(e) }
  run(options) catch failure {
    return io.report(failure.exit.code, "quiet-boards: {system.unquoted_line(failure.message)}")
  }

  0
}

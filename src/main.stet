// The command: it reads the arguments and the level, prints, and chooses the exit code.
import cli
import io
import system
import ./levels { Level }
import ./sweep

// Counts the ways to fill a tile-matching level with no three of one color in a line.
data Options { command: Command }

type Command =
  | count(level: cli.FileOrDash)  // print how many fillings have no line

Options is cli.Cli { command as "COMMAND" }

table Exit    | code: u8 {
  bad_input   | 2
  output_lost | 4
}

// Why a run stopped early, and what to tell the user.
data Failure { exit: Exit, message: Text }

fn read_level(file: cli.FileOrDash) -> Level {
  bytes = io.reader_or_stdin(file.path()).read_all() catch e {
    fail Failure { exit: :bad_input, message: "{e}" }
  }

  levels.parse(bytes.utf8_lossy()) catch e {
    fail Failure { exit: :bad_input, message: "line {e.line_number}: {e.problem.message}" }
  }
}

fn print(text: Str) {
  io.with_stdout(add => add(text)) catch e {
    fail Failure { exit: :output_lost, message: "the output is incomplete: {e.text()}" }
  }
}

fn run(options: Options) {
  match options.command {
    :count(file) => print("{sweep.count(read_level(file))}\n")
  }
}

fn main() -> u8 {
  options = cli.read<Options>("quiet-boards") catch e { return cli.report(e) }
  run(options) catch failure {
    return io.report(failure.exit.code, "quiet-boards: {system.unquoted_line(failure.message)}")
  }

  0
}

// Runs the real main on a simulated machine. This file tests the options and the help, and has the
// levels and helpers for the tests in commands/, where each subject has a file.
import server/scenarios { CommandResult, run_command, start_command, write_file }
import ./model

pub const strip = model.Level("RGB", "...")

pub const garden = model.Level("RGBY", "#....#/..R.../...#../.Y....")

pub const meadow = model.Level(
  "RGBYPO",
  "##.....##/#.......#/........./...R.R.../....#..../...B.B.../........./#.......#/##.....##",
)

// It's much wider than it's tall, so it's swept across.
pub const corridor =
  model.Level("RGBY", "....#....R.....#..../..G......R......Y.../#.......#..........#")

// Its fixed tiles make no line, but every color in its one open cell does.
pub const unfillable = model.Level("RGB", "RR.GG/##B##/##B##")

pub fn with_tool(scene: fn()) { scenarios.run(main, autostart: false, scene) }

// Runs a command with the level on its standard input.
pub fn run_on(level: model.Level, command: Str) -> CommandResult {
  run_command(command, input: level.text())
}

pub fn refusal(exit_code: u8, message: Str) -> CommandResult {
  CommandResult { exit_code, stderr: "quiet-boards: {message}\n" }
}

pub fn put_options(wanted: [model.Put]) -> Text {
  wanted.map(put => " --put {put.y + 1},{put.x + 1},{Char(put.letter)}").join("")
}

// Returns the lines with one space between their words, however the columns were lined up.
pub fn unpadded(text: Str) -> List<Text> { text.lines().map(line => line.words().list().join(" ")) }

test "refuses options that don't go together" with scenarios {
  (command, reason) = each(
    ("odds - --wide --exact", "can't be used with --exact"),
    ("count - --wide", "unknown option --wide"),
    ("odds - --samples 10000", "--samples needs --wide"),
    ("odds - --exact --seed 1", "--seed needs --wide"),
    ("odds - --attempts 1000000", "--attempts needs --wide"),
    ("odds - --wide --samples 0", "--samples"),
    ("odds - --wide --attempts 0", "--attempts"),
  )

  with_tool(() => {
    refused = run_on(garden, command)
    expect (refused.exit_code, refused.stdout) == (2, "")
    expect refused.stderr.contains(reason)
  })
}

test "refuses numbers that make no sense" with scenarios {
  with_tool(() => {
    refused = run_on(garden, "deal - {each("-n 0", "--attempts 0", "--seed -1", "--memory 0")}")
    expect (refused.exit_code, refused.stdout) == (2, "")
  })
}

test "prints the help, for the tool or for one command" with scenarios {
  help = """
    usage: quiet-boards [options] COMMAND
    Counts and deals the ways to fill a tile-matching level with no three of one color in a line.
    LEVEL is a file, or - for standard input. It has a line such as "colors RGB", and then the rows,
    with . for an open cell, # for a hole and a color's letter for a fixed tile.
      --memory MB  refuse a level that needs more megabytes than this (at least 1) (4000 by default)
      count LEVEL  print how many fillings have no line
      odds LEVEL   print each cell's color odds among those fillings
      deal LEVEL   print random fillings that have a legal move
      -h, --help

    """
  with_tool(() => {
    expect run_command("--help") == CommandResult { stdout: help }
    expect run_command("deal --help").stdout
      .starts_with("usage: quiet-boards deal [options] LEVEL\n")
  })
}

test "a reader that goes away ends the tool with 141" with scenarios {
  with_tool(() => {
    write_file("strip", strip.text())
    process = start_command(each("count strip", "--help"))
    process.close_output()
    expect process.wait_for_exit(1m) == 141
  })
}

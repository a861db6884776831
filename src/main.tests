// These tests run the real main on a simulated machine.
import server/scenarios { CommandResult, run_command, start_command, write_file }
import ./model { Sketch }

const strip = model.Level("RGB", "...")
const garden = model.Level("RGBY", "#....#/..R.../...#../.Y....")

const meadow = model.Level(
  "RGBYPO",
  "##.....##/#.......#/........./...R.R.../....#..../...B.B.../........./#.......#/##.....##",
)

// It's much wider than it's tall, so it's swept across.
const corridor =
  model.Level("RGBY", "....#....R.....#..../..G......R......Y.../#.......#..........#")

// Its fixed tiles make no line, but every color in its one open cell does.
const unfillable = model.Level("RGB", "RR.GG/##B##/##B##")

fn with_tool(scene: fn()) { scenarios.run(main, autostart: false, scene) }

// Runs a command with the level on its standard input.
fn run_on(level: model.Level, command: Str) -> CommandResult {
  run_command(command, input: level.text())
}

fn refusal(exit_code: u8, message: Str) -> CommandResult {
  CommandResult { exit_code, stderr: "quiet-boards: {message}\n" }
}

test "counts a level from a file or from standard input" with scenarios {
  with_tool(() => {
    write_file("strip", strip.text())
    expect run_command("count strip") == CommandResult { stdout: "24\n" }
    expect run_on(model.Level("RGBY", "./#"), "count -") == CommandResult { stdout: "4\n" }
  })
}

test "counts a level that's much wider than it's tall" with scenarios {
  with_tool(() => {
    expect run_on(corridor, "count -")
      == CommandResult { stdout: "146096711284532519769130498167\n" }
  })
}

test "a level may have up to eight colors" with scenarios {
  with_tool(() => {
    expect run_on(model.Level("RGBYPOWK", "K../.#./..W/..."), "count -")
      == CommandResult { stdout: "120578599\n" }
    expect run_on(model.Level("RGBYPOWKC", "..."), "count -")
      == refusal(2, "line 1: the colors must be three to eight different letters or digits")
  })
}

test "prints the odds of each color in each cell" with scenarios {
  level = model.Level("RGB", "RR.#/.#..")
  percentages = """
    Fillings with no line: 54

    Percent with R:
     100   100     0     #
    33.3     #  33.3  33.3

    Percent with G:
       0     0  50.0     #
    33.3     #  33.3  33.3

    Percent with B:
       0     0  50.0     #
    33.3     #  33.3  33.3

    """
  with_tool(() => {
    expect run_on(level, "odds -") == CommandResult { stdout: percentages }
    expect run_on(level, "odds - --exact").stdout
      .contains("Fillings with R:\n54  54   0   #\n18   #  18  18\n")
  })
}

test "rounds a percentage that's a tie to the even tenth" with scenarios {
  // 31.2 stands for 110 of the 352 fillings, which is 31.25%.
  percentages = """
    Fillings with no line: 352

    Percent with R:
       0     0  50.0  31.2  31.2
       0  36.4  36.4  31.8     #

    Percent with G:
       0     0  50.0  31.2  31.2
     100  27.3  27.3  36.4     #

    Percent with B:
     100   100     0  37.5  37.5
       0  36.4  36.4  31.8     #

    """
  with_tool(() => {
    expect run_on(model.Level("RGB", "BB.../G...#"), "odds -")
      == CommandResult { stdout: percentages }
  })
}

test "tells colors apart by case, and reads past a byte-order mark" with scenarios {
  tallies = """
    Fillings with no line: 72

    Fillings with a:
    72  18  18   #
    24   #  24   0

    Fillings with A:
     0  27  27   #
    24   #  24   0

    Fillings with 1:
     0  27  27   #
    24   #  24  72

    """
  with_tool(() => {
    expect run_command("odds - --exact", input: "\u{feff}colors aA1\na..#\n.#.1\n")
      == CommandResult { stdout: tallies }
  })
}

test "prints the model's tallies for a generated level" (sketch: Sketch) with scenarios {
  drawn = sketch.level()
  fillings = drawn.fillings()
  var expected = "Fillings with no line: {fillings.size}\n"
  for color in drawn.colors.bytes {
    expected.add("\nFillings with {Char(color)}:\n")
    for y, row in drawn.rows {
      for x, cell in row {
        expected.add(
          if cell == '#' { " #" } else { " {fillings.count(board => board[y][x] == color)}" }
        )
      }

      expected.add("\n")
    }
  }

  with_tool(() => {
    printed = run_on(drawn, "odds - --exact")
    if fillings.is_empty() {
      expect (printed.exit_code, printed.stdout) == (3, "")
    } else {
      expect (printed.exit_code, unpadded(printed.stdout)) == (0, unpadded(expected))
    }
  })
}

fn unpadded(text: Str) -> List<Text> { text.lines().map(line => line.words().list().join(" ")) }

// Checks a printed board and its move against the model.
fn expect_playable(drawn: model.Level, fillings: [model.Drawing], printed: Str) {
  lines = printed.lines()
  board = lines[..lines.size - 1].map(line => copy line.bytes)
  expect fillings.has(board)

  ["swap", "row", row, "column", column, direction] =
    lines[lines.size - 1].words().list() else panic("a move follows the board")
  y = (row.trim_suffix(",").to_int() else panic("a row number")) - 1
  x = (column.to_int() else panic("a column number")) - 1
  expect direction is "right" | "down"
  expect drawn.is_move(board, y, x, y + Int(direction == "down"), x + Int(direction == "right"))
}

fn put_options(wanted: [model.Put]) -> Text {
  wanted.map(put => " --put {put.y + 1},{put.x + 1},{Char(put.letter)}").join("")
}

fn expect_model_deals(drawn: model.Level, is_wide: Bool, wanted: [model.Put] = []) {
  fillings = drawn.fillings().filter(board => model.has_puts(board, wanted))
  options = (if is_wide { " --wide --attempts 5000" } else { "" }) + put_options(wanted)
  dealt = run_on(drawn, "deal - -n 3 --seed 7 --show-move{options}")
  if not drawn.allows(wanted) {
    expect (dealt.exit_code, dealt.stdout) == (2, "")
    expect dealt.stderr.contains("--put")
  } else if (if is_wide { drawn.has_fixed_line(wanted) } else { fillings.is_empty() }) {
    expect (dealt.exit_code, dealt.stdout) == (3, "")
  } else if not fillings.any(board => drawn.has_move(board)) {
    expect (dealt.exit_code, dealt.stdout) == (1, "")
  } else {
    expect (dealt.exit_code, dealt.stderr) == (0, "")
    printed = dealt.stdout.split_text("\n\n")
    expect printed.size == 3
    for board in printed { expect_playable(drawn, fillings, board) }
  }
}

test "prints playable boards for a generated level, if it has any" (sketch: Sketch) with scenarios {
  with_tool(() => for is_wide in [false, true] { expect_model_deals(sketch.level(), is_wide) })
}

test "prints the model's boards for generated puts" (sketch: Sketch, picks: [(u8, u8); 4])
    with scenarios {
  drawn = sketch.level()
  wanted = drawn.puts_from(picks)
  with_tool(
    () => for is_wide in [false, true] {
      for count in 1..=wanted.size { expect_model_deals(drawn, is_wide, wanted[..count]) }
    }
  )
}

test "blames a generated line on the tiles that make it, at any size" (
  sketch: Sketch,
  picks: [(u8, u8); 4],
) with scenarios {
  small = sketch.level()
  picked = small.puts_from(picks)

  // Few generated puts make a line, so the last choice has three in a row.
  in_a_row = List.filled_by(min(3, small.rows[0].size), x => model.Put { y: 0, x, letter: 'R' })
  wanted = each(picked[..0], picked[..1], picked[..], in_a_row[..])
  if not (small.allows(wanted) and small.has_fixed_line(wanted)) { return }

  // With this many open cells beside and below it, no level can be swept.
  rows = small.rows.map(row => concat([row, ".".repeat(20)]))
  large = model.Level { ..small, rows: rows + List.filled(20, List.filled(rows[0].size, u8('.'))) }
  level = each(small, large)
  command = if wanted.is_empty() { each("odds -", "deal -") } else { "deal -{put_options(wanted)}" }
  with_tool(
    () => for option in ["", " --wide"] {
      refused = run_on(level, command + option)
      expect (refused.exit_code, refused.stdout) == (3, "")
      expect refused.stderr.contains("fixed") == small.has_fixed_line()
      expect refused.stderr.contains("--put") == not small.has_fixed_line()
      expect not refused.stderr.contains("--wide")
    }
  )
}

test "prints playable boards for the chosen levels that have any" with scenarios {
  is_wide = each(false, true)
  with_tool(() => for drawn in model.chosen_levels() { expect_model_deals(drawn, is_wide) })
}

test "a put tile is dealt where it was put, and the player may swap it" with scenarios {
  level = model.Level("RGB", "##R#/##R#/..../##B#/##B#")
  command = "deal - --put 3,1,R --put 3,2,R --put 3,4,R --seed 1 --show-move{each("", " --wide")}"
  with_tool(() => {
    expect run_on(level, command)
      == CommandResult { stdout: "##R#\n##R#\nRRGR\n##B#\n##B#\nswap row 3, column 2 right\n" }
  })
}

test "puts apply to every board, and may fill the whole level" with scenarios {
  options = put_options(model.puts_in(".OYBG/PRRGR/BY.PY/GBPY.").reversed()) + each("", " --wide")
  board = "#OYBG\nPRRGR\nBYOPY\nGBPY#\nswap row 2, column 4 right\n"
  with_tool(() => {
    write_file("level.txt", model.Level("RGBYPO", "#..../...../..O../....#").text())
    expect run_command("deal level.txt{options} -n 2 --seed 5 --show-move")
      == CommandResult { stdout: "{board}\n{board}" }
  })
}

test "a put may be repeated, and its color may be a digit" with scenarios {
  command = "deal - --put 1,12,2 --put 1,9,2 --put 1,10,4 --put 1,11,2 --put 1,9,2 --seed 9"
  with_tool(() => {
    expect run_on(model.Level("1234", "3#######...."), command)
      == CommandResult { stdout: "3#######2422\n" }
  })
}

test "a fixed tile stays fixed when its own color is put on it" with scenarios {
  command = "deal -{put_options(model.puts_in("RRGR"))} --seed 1 --attempts 1"
  with_tool(() => {
    expect run_on(model.Level("RGB", "RR.."), command) == CommandResult { stdout: "RRGR\n" }
    expect run_on(model.Level("RGB", "...R"), command).exit_code == 1
  })
}

test "refuses a put that no board could have" with scenarios {
  (rows, options, message) = each(
    ("..../....", "--put 3,2,R", "3,2,R: that cell is outside the level"),
    ("..../....", "--put 1,2,r", "1,2,r: that isn't one of the level's colors"),
    (
      "..../....",
      "--put 2,4,R --put 1,1,B --put 2,4,G",
      "2,4,G: another --put gives that cell another color",
    ),
    (".#../....", "--put 1,2,R", "1,2,R: that cell is a hole"),
    ("GGG./....", "--put 1,2,R", "1,2,R: that cell has a fixed tile of another color"),
  )

  command = "deal - {options}{each("", " --seed 1", " --wide --seed 1")}"
  with_tool(() => {
    expect run_on(model.Level("RGB", rows), command) == refusal(2, "--put {message}")
  })
}

test "refuses a put that's malformed, or given to count or odds" with scenarios {
  command = each(
    "deal - --put 1,2,RG --seed 1",
    "deal - --put -1,2,R",
    "deal - --put",
    "odds - --put 1,2,R",
    "odds - --wide --put 1,2,R",
    "count - --put 1,2,R",
  )

  with_tool(() => {
    refused = run_on(model.Level("RGB", "..../...."), command)
    expect (refused.exit_code, refused.stdout) == (2, "")
    expect refused.stderr.contains("--put")
  })
}

test "puts that make a line get the blame, and not the level or its size" with scenarios {
  (level, options) = each(
    (garden, "--put 1,2,G --put 1,3,G --put 1,4,G"),
    (garden, "--put 2,2,R --put 2,4,R"),
    (meadow, "--seed 1 --put 3,3,R --put 3,4,R --put 3,5,R"),
  )

  with_tool(() => {
    expect run_on(level, "deal - {options}{each("", " --wide")}") == refusal(
      3,
      "with the --put tiles in place, every way to fill this level has a ready-made line",
    )
  })
}

// These are too large to sweep.
const red_row = model.Level("RGBYPO", "RRR......" + "/.........".repeat(8))

const orange_column =
  model.Level("RGBYPO", "........./".repeat(6) + "........O/........O/........O")

test "fixed tiles that make a line get the blame, and not the size or a put" with scenarios {
  level = each(red_row, orange_column, model.Level("RGB", "RRR../....."))
  command = each(
    "odds -",
    "odds - --wide",
    "odds - --wide --seed 1",
    "deal - --seed 1",
    "deal - --seed 1 --wide",
    "deal - --seed 1 --put 2,1,G",
    "deal - --seed 1 --put 2,1,G --wide",
  )

  with_tool(() => {
    expect run_on(level, command) == refusal(3, "this level's fixed tiles already make a line")
  })
}

test "a mistaken put is reported before a line is, and count reports no line" with scenarios {
  with_tool(() => {
    expect run_on(red_row, "deal - --seed 1 --put 10,1,G{each("", " --wide")}")
      == refusal(2, "--put 10,1,G: that cell is outside the level")
    expect run_on(red_row, "count -").exit_code == 2
    expect run_on(model.Level("RGB", "RRR.."), "count -") == CommandResult { stdout: "0\n" }
  })
}

test "--wide deals a closely scripted 9 by 9 within the default attempts" with scenarios {
  // With any color in each other cell, hardly one try in a million would have no line.
  pairs = "RR.GG.RR./RR.GG.RR./........."
  wanted = model.puts_in("{pairs}/GG.RR.GG./GG.RR.GG./........./{pairs}")
  with_tool(() => {
    dealt =
      run_on(model.open_level("RGBYPO", 9, 9), "deal - --wide -n 20 --seed 1{put_options(wanted)}")
    expect (dealt.exit_code, dealt.stderr) == (0, "")
    printed = dealt.stdout.trim().split_text("\n\n")
    expect printed.size == 20
    for text in printed {
      board = model.drawing(text.replace("\n", "/"))
      expect model.has_puts(board, wanted) and not model.has_line(board)
    }
  })
}

test "--wide deals and samples a 9 by 9 with many fixed pairs, by default" with scenarios {
  rows = "RR.GG.BB./RR.GG.BB./........./GG.BB.RR./GG.BB.RR./........./BB.RR.GG./BB.RR.GG./........."
  level = model.Level("RGBYPO", rows)
  with_tool(() => {
    dealt = run_on(level, "deal - --wide --seed 1 -n 100")
    expect (dealt.exit_code, dealt.stderr) == (0, "")
    expect dealt == run_on(level, "deal - --wide --seed 1 -n 100 --put 1,1,R")

    sampled = run_on(level, "odds - --wide --seed 1 --samples 100")
    expect (sampled.exit_code, sampled.stderr) == (0, "")
  })
}

test "--wide deals a level whose fixed pairs force nearly every open cell" with scenarios {
  (pairs, filled) = (".GG.RR".repeat(4) + ".GG", "BGGBRR".repeat(4) + "BGG")
  holes = "##GG" + "#".repeat(30)
  level = model.Level("RGB", "RR..#RR{pairs}/##GG#RR{pairs}/{holes}")
  board = "RRBR#RR{filled}\n##GG#RR{filled}\n{holes}\nswap row 1, column 3 right\n"
  with_tool(() => {
    expect run_on(level, "deal - --wide -n 2 --seed 1 --show-move")
      == CommandResult { stdout: "{board}\n{board}" }
  })
}

test "--wide samples a level whose fixed pairs force every open cell" with scenarios {
  drawn = model.Level("RGB", "RR.GG.RR.GG.RR.GG.RR.GG.RR/GG.RR.GG.RR.GG.RR.GG.RR.GG")
  expected = estimate_from(drawn, drawn.rows.map(row => row.replace(".", "B")))
    .replace("sample of 1", "sample of 200")
  with_tool(() => {
    printed = run_on(drawn, "odds - --wide --samples 200 --seed 1")
    expect (printed.exit_code, unpadded(printed.stdout)) == (0, unpadded(expected))
  })
}

test "a seed repeats a run, and one without a seed says which it took" with scenarios {
  command = each("deal - -n 2", "deal - -n 2 --wide", "odds - --wide --samples 50")
  with_tool(() => {
    first = run_on(garden, command)
    seed = first.stderr.trim().trim_prefix("quiet-boards: dealing with --seed ")
    expect run_on(garden, "{command} --seed {seed}") == CommandResult { stdout: first.stdout }
    expect run_on(garden, command).stdout != first.stdout
  })
}

test "a seed deals known boards of a level that's swept across" with scenarios {
  boards = """
    YGGY#BRYGRGYGRB#GBYB
    BBGRGGRGBRGBGBGYYGYR
    #BRBRRBG#GRGBBGRBRG#
    swap row 1, column 8 right

    BGBY#YBBGRBRRBY#BBGG
    GRGRRGGYGRYGRBYGYRGR
    #YGBRGGY#YBGGYRBGRB#
    swap row 1, column 2 right

    """
  with_tool(() => {
    expect run_on(corridor, "deal - -n 2 --seed 11 --show-move") == CommandResult { stdout: boards }
  })
}

test "a seed deals a known wide board where fixed tiles rule colors out" with scenarios {
  board = """
    ##YBGRP##
    #OOGRPGR#
    YRBOPBRPP
    PBYRYRYOY
    BRBG#GRYP
    BYYBYBBRR
    YOGRYPPGG
    #OOPOPPG#
    ##OBYYO##
    swap row 2, column 4 down

    """
  with_tool(() => {
    expect run_on(meadow, "deal - --wide --seed 2 --show-move") == CommandResult { stdout: board }
  })
}

test "the boards that were dealt before the attempts ran out stay printed" with scenarios {
  boards = """
    RRGR
    swap row 1, column 3 right

    BBRB
    swap row 1, column 3 right

    GRGG
    swap row 1, column 1 right

    """
  with_tool(() => {
    unlucky = run_on(model.Level("RGB", "...."), "deal - -n 50 --attempts 10 --seed 2 --show-move")
    expect (unlucky.exit_code, unlucky.stdout) == (1, boards)
    expect unlucky.stderr.contains("in 10 attempts, with 3 of 50 dealt")
  })
}

test "when the attempts run out, it doesn't say that no playable board exists" with scenarios {
  with_tool(() => {
    expect run_on(strip, "deal - --seed 1") == refusal(
      1,
      "no playable board turned up in 1,000 attempts, with 0 of 1 dealt. More --attempts may still find one",
    )
  })
}

test "a seed gives known wide boards and estimates where no color is ruled out" with scenarios {
  first = "#GBRR#\nGYRBYY\nYBB#YR\nGYRRGG\nswap row 3, column 1 right\n"
  second = "#RGBG#\nGBRBYG\nRBY#YY\nRYBRBY\nswap row 2, column 5 right\n"
  with_tool(() => {
    expect run_on(garden, "deal - --wide -n 2 --seed 1 --show-move")
      == CommandResult { stdout: "{first}\n{second}" }
    expect run_on(garden, "odds - --wide --seed 1").stdout.lines()[3]
      == "    #  ~25.7  ~21.3  ~25.4  ~26.2      #"
  })
}

test "a seed deals a known wide board with a put" with scenarios {
  with_tool(() => {
    expect run_on(model.Level("RGBY", "RR..../..G.G."), "deal - --wide --seed 1 --put 1,1,R")
      == CommandResult { stdout: "RRYBYY\nYBGBGY\n" }
  })
}

test "--wide deals the only playable board, with its move" with scenarios {
  level = model.Level("RGBY", "##GG/##GG/RR../##BB/##BB")
  board = "##GG\n##GG\nRRYR\n##BB\n##BB\nswap row 3, column 3 right\n"
  with_tool(() => {
    expect run_on(level, "deal - --wide -n 2 --seed 7 --show-move")
      == CommandResult { stdout: "{board}\n{board}" }
  })
}

test "--wide deals a level that's too wide to sweep, whatever --memory says" with scenarios {
  level = model.open_level("RGBYPO", 12, 12)
  with_tool(() => {
    dealt = run_on(level, "deal - --wide --seed 1 --memory 1")
    expect (dealt.exit_code, dealt.stderr) == (0, "")
    expect dealt == run_on(level, "deal - --wide --seed 1")

    board = dealt.stdout.lines().map(line => copy line.bytes)
    expect board.map(row => row.size) == List.filled(12, 12)
    expect not model.has_line(board)
  })
}

test "--wide runs out of attempts on a level with no filling, and claims no more" with scenarios {
  with_tool(() => {
    expect run_on(unfillable, "deal - --wide --seed 1 --attempts 50") == refusal(
      1,
      "no playable board turned up in 50 attempts, with 0 of 1 dealt. More --attempts may still find one",
    )
  })
}

test "a run that gives up has printed the boards that a shorter run would" with scenarios {
  // Few of the first level's fillings have a move.
  (level, mode, boards, attempts) =
    each((model.Level("RGB", "...."), "", 50, 10), (garden, " --wide", 500, 12))
  with_tool(() => {
    unlucky = run_on(level, "deal -{mode} -n {boards} --attempts {attempts} --seed 1")
    expect unlucky.exit_code == 1 and unlucky.stdout != ""
    dealt = unlucky.stdout.split_text("\n\n").size
    expect unlucky.stderr.contains("in {attempts} attempts, with {dealt} of {boards} dealt")
    expect run_on(level, "deal -{mode} -n {dealt} --seed 1").stdout == unlucky.stdout
  })
}

test "an estimate marks an open cell with ~, even if its color is forced" with scenarios {
  level = model.Level("RGBYP", "##B##/##B##/RR.GG/##Y##/##Y##")
  estimate = """
    Estimated from a sample of 1200

    Percent with R:
       #     #     0     #     #
       #     #     0     #     #
     100   100  ~0.0     0     0
       #     #     0     #     #
       #     #     0     #     #

    Percent with G:
       #     #     0     #     #
       #     #     0     #     #
       0     0  ~0.0   100   100
       #     #     0     #     #
       #     #     0     #     #

    Percent with B:
       #     #   100     #     #
       #     #   100     #     #
       0     0  ~0.0     0     0
       #     #     0     #     #
       #     #     0     #     #

    Percent with Y:
       #     #     0     #     #
       #     #     0     #     #
       0     0  ~0.0     0     0
       #     #   100     #     #
       #     #   100     #     #

    Percent with P:
         #       #       0       #       #
         #       #       0       #       #
         0       0  ~100.0       0       0
         #       #       0       #       #
         #       #       0       #       #

    """
  with_tool(() => {
    expect run_on(level, "odds - --wide --samples 1200 --seed 3")
      == CommandResult { stdout: estimate }
  })
}

test "a sample of one shows a filling of a generated level" (sketch: Sketch) with scenarios {
  drawn = sketch.level()
  fillings = drawn.fillings()
  with_tool(() => {
    printed = run_on(drawn, "odds - --wide --samples 1 --attempts 5000 --seed 1")
    if fillings.is_empty() {
      expect (printed.exit_code, printed.stdout) == (if drawn.has_fixed_line() { 3 } else { 1 }, "")
    } else {
      expect printed.exit_code == 0
      lines = unpadded(printed.stdout)
      expect fillings.any(board => lines == unpadded(estimate_from(drawn, board)))
    }
  })
}

fn estimate_from(drawn: model.Level, board: model.Drawing) -> Text {
  var text = "Estimated from a sample of 1\n"
  for color in drawn.colors.bytes {
    text.add("\nPercent with {Char(color)}:\n")
    for y, row in drawn.rows {
      for x, cell in row {
        percent = if board[y][x] == color { 100 } else { 0 }
        text.add(match cell {
          '#' => " #"
          '.' => " ~{percent}.0"
          else => " {percent}"
        })
      }

      text.add("\n")
    }
  }

  text
}

test "an estimate takes 10,000 samples by default, whatever --memory says" with scenarios {
  level = model.open_level("RGBYPOWK", 6, 6)
  with_tool(() => {
    printed = run_on(level, "odds - --wide --seed 1 --memory 1")
    expect (printed.exit_code, printed.stderr) == (0, "")
    expect printed.stdout.starts_with("Estimated from a sample of 10000\n\nPercent with R:\n~1")
  })
}

test "when a sample's attempts run out, no estimate is printed" with scenarios {
  with_tool(() => {
    expect run_on(unfillable, "odds - --wide --seed 1 --attempts 50") == refusal(
      1,
      "no filling turned up in 50 attempts, with 0 of 10000 sampled. More --attempts may still find one",
    )

    unlucky = run_on(garden, "odds - --wide --seed 1 --attempts 12")
    expect (unlucky.exit_code, unlucky.stdout) == (1, "")
    expect not unlucky.stderr.contains("with 0 of")
  })
}

test "refuses options that don't go together" with scenarios {
  (command, reason) = each(
    ("odds - --wide --exact", "can't be used with --exact"),
    ("count - --wide", "unknown option --wide"),
    ("odds - --samples 10000", "--samples needs --wide"),
    ("odds - --exact --seed 1", "--seed needs --wide"),
    ("odds - --attempts 1000000", "--attempts needs --wide"),
    ("odds - --wide --samples 0", "--samples"),
    ("odds - --wide --attempts 0", "--attempts"),
  )

  with_tool(() => {
    refused = run_on(garden, command)
    expect (refused.exit_code, refused.stdout) == (2, "")
    expect refused.stderr.contains(reason)
  })
}

test "refuses numbers that make no sense" with scenarios {
  with_tool(() => {
    refused = run_on(garden, "deal - {each("-n 0", "--attempts 0", "--seed -1", "--memory 0")}")
    expect (refused.exit_code, refused.stdout) == (2, "")
  })
}

test "a level that can't avoid a line has a count of 0, no odds and no deal" with scenarios {
  with_tool(() => {
    expect run_on(unfillable, "count -") == CommandResult { stdout: "0\n" }
    expect run_on(unfillable, each("odds -", "deal -"))
      == refusal(3, "every way to fill this level has a ready-made line")
  })
}

test "refuses a level that's missing or malformed" with scenarios {
  with_tool(() => {
    expect run_command("count x") == refusal(2, "\"x\": no such file or folder")
    write_file("ragged", "colors RGB\n...\n..\n")
    expect run_command("count ragged") == refusal(2, "line 3: this row isn't as long as the first")
  })
}

test "refuses rows that are indented differently" with scenarios {
  (command, rows) = each(
    ("deal - --seed 1", "R..\n R..\n  R..\n"),
    ("count -", "...\n ...\n  ...\n"),
    ("odds -", "\t...\n ...\n"),
    ("count -", " ..\n....\n ..\n"),
  )

  message = "this row's indentation differs from the first row's. Draw holes as '#'"
  with_tool(() => {
    expect run_command(command, input: "colors RGB\n{rows}") == refusal(2, "line 3: {message}")
  })
}

test "refuses a blank line between rows" with scenarios {
  message = "a blank line can't come between rows. Draw holes as '#'"
  with_tool(() => {
    write_file("gapped", "colors RGB\n...\n...\n   \n...\n")
    expect run_command("{each("count", "odds", "deal")} gapped") == refusal(2, "line 4: {message}")
    expect run_command("odds -", input: "colors RGB\r\n...\r\n\r\n  ..X.\r\n")
      == refusal(2, "line 3: {message}")
  })
}

test "counts slanted and split levels whose holes are drawn as '#'" with scenarios {
  with_tool(() => {
    expect run_on(model.Level("RGB", "R..##/#R..#/##R.."), "count -")
      == CommandResult { stdout: "480\n" }
    expect run_on(model.Level("RGB", "...##/#...#/##..."), "count -")
      == CommandResult { stdout: "12288\n" }
    expect run_on(model.Level("RGB", ".../.../###/..."), "count -")
      == CommandResult { stdout: "13824\n" }
  })
}

test "white space around the whole board changes no answer" with scenarios {
  square = "\n colors RGB\r\n\r\n    ...  \r\n    ...\r\n    ... \r\n  \r\n\r\n"
  indented = "colors RGBY\n\n\t#....#\n\t..R... \n\t...#..\n\t.Y....\n\n"
  with_tool(() => {
    expect run_command("count -", input: square) == CommandResult { stdout: "9750\n" }

    write_file("garden", garden.text())
    expect run_command("odds -", input: indented) == run_command("odds garden")
    expect run_command("deal - --seed 1", input: indented)
      == CommandResult { stdout: "#YYGG#\nGBRYGG\nRRG#BG\nGYGBBR\n" }
  })
}

test "refuses a level that's too large" with scenarios {
  with_tool(() => {
    expect run_on(model.open_level("RGBY", 8, 8), "count - --memory 100")
      == refusal(2, "this level needs about 1152 MB, and --memory allows 100")
    expect run_on(model.open_level("RGBY", 12, 12), "count -")
      == refusal(2, "this level is too wide to sweep in either direction")
  })
}

test "odds and deal suggest trying --wide on a level that's too large" with scenarios {
  (command, advice) = each(
    ("odds -", "Try --wide, which may be able to estimate its odds"),
    ("deal - --seed 1", "Try --wide, which may be able to deal it without a count"),
  )

  with_tool(() => {
    expect run_on(model.open_level("RGBYPO", 12, 12), command)
      == refusal(2, "this level is too wide to sweep in either direction. {advice}")

    refused = run_on(model.open_level("RGBY", 9, 9), command)
    expect (refused.exit_code, refused.stdout) == (2, "")
    expect refused.stderr.ends_with("MB, and --memory allows 4000. {advice}\n")
  })
}

test "prints the help, for the tool or for one command" with scenarios {
  help = """
    usage: quiet-boards [options] COMMAND
    Counts and deals the ways to fill a tile-matching level with no three of one color in a line.
    LEVEL is a file, or - for standard input. It has a line such as "colors RGB", and then the rows,
    with . for an open cell, # for a hole and a color's letter for a fixed tile.
      --memory MB  refuse a level that needs more megabytes than this (at least 1) (4000 by default)
      count LEVEL  print how many fillings have no line
      odds LEVEL   print each cell's color odds among those fillings
      deal LEVEL   print random fillings that have a legal move
      -h, --help

    """
  with_tool(() => {
    expect run_command("--help") == CommandResult { stdout: help }
    expect run_command("deal --help").stdout
      .starts_with("usage: quiet-boards deal [options] LEVEL\n")
  })
}

test "a reader that goes away ends the tool with 141" with scenarios {
  with_tool(() => {
    write_file("strip", strip.text())
    process = start_command(each("count strip", "--help"))
    process.close_output()
    expect process.wait_for_exit(1m) == 141
  })
}

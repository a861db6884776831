// These tests run the real main on a simulated machine.
import server/scenarios { CommandResult, run_command, start_command, write_file }
import ./model { Sketch }

const files = [
  ("strip", "colors RGB\n...\n"),
  ("garden", "colors RGBY\n#....#\n..R...\n...#..\n.Y....\n"),
  ("ragged", "colors RGB\n...\n..\n"),
  ("gapped", "colors RGB\n...\n...\n   \n...\n"),
]

fn with_tool(scene: fn()) {
  scenarios.run(main, autostart: false, files: files.map(x => (x.0, x.1.bytes)), scene)
}

fn refusal(exit_code: u8, message: Str) -> CommandResult {
  CommandResult { exit_code, stderr: "quiet-boards: {message}\n" }
}

test "counts a level from a file or from standard input" with scenarios {
  with_tool(() => {
    expect run_command("count strip") == CommandResult { stdout: "24\n" }
    expect run_command("count -", input: "colors RGBY\n.\n#\n") == CommandResult { stdout: "4\n" }
  })
}

const long_level = "colors RGBY\n....#....R.....#....\n..G......R......Y...\n#.......#..........#\n"

test "counts a level that's much wider than it's tall" with scenarios {
  with_tool(() => {
    expect run_command("count -", input: long_level)
      == CommandResult { stdout: "146096711284532519769130498167\n" }
  })
}

test "a level may have up to eight colors" with scenarios {
  with_tool(() => {
    expect run_command("count -", input: "colors RGBYPOWK\nK..\n.#.\n..W\n...\n")
      == CommandResult { stdout: "120578599\n" }
    expect run_command("count -", input: "colors RGBYPOWKC\n...\n")
      == refusal(2, "line 1: the colors must be three to eight different letters or digits")
  })
}

test "prints the odds of each color in each cell" with scenarios {
  level = "colors RGB\nRR.#\n.#..\n"
  percentages = """
    Fillings with no line: 54

    Percent with R:
     100   100     0     #
    33.3     #  33.3  33.3

    Percent with G:
       0     0  50.0     #
    33.3     #  33.3  33.3

    Percent with B:
       0     0  50.0     #
    33.3     #  33.3  33.3

    """
  with_tool(() => {
    expect run_command("odds -", input: level) == CommandResult { stdout: percentages }
    expect run_command("odds - --exact", input: level).stdout
      .contains("Fillings with R:\n54  54   0   #\n18   #  18  18\n")
  })
}

test "rounds a percentage that's a tie to the even tenth" with scenarios {
  // 31.2 stands for 110 of the 352 fillings, which is 31.25%.
  percentages = """
    Fillings with no line: 352

    Percent with R:
       0     0  50.0  31.2  31.2
       0  36.4  36.4  31.8     #

    Percent with G:
       0     0  50.0  31.2  31.2
     100  27.3  27.3  36.4     #

    Percent with B:
     100   100     0  37.5  37.5
       0  36.4  36.4  31.8     #

    """
  with_tool(() => {
    expect run_command("odds -", input: "colors RGB\nBB...\nG...#\n")
      == CommandResult { stdout: percentages }
  })
}

test "tells colors apart by case, and reads past a byte-order mark" with scenarios {
  tallies = """
    Fillings with no line: 72

    Fillings with a:
    72  18  18   #
    24   #  24   0

    Fillings with A:
     0  27  27   #
    24   #  24   0

    Fillings with 1:
     0  27  27   #
    24   #  24  72

    """
  with_tool(() => {
    expect run_command("odds - --exact", input: "\u{feff}colors aA1\na..#\n.#.1\n")
      == CommandResult { stdout: tallies }
  })
}

test "prints the model's tallies for a generated level" (sketch: Sketch) with scenarios {
  drawn = sketch.level()
  fillings = drawn.fillings()
  var expected = "Fillings with no line: {fillings.size}\n"
  for color in drawn.colors.bytes {
    expected.add("\nFillings with {Char(color)}:\n")
    for y, row in drawn.rows {
      for x, cell in row {
        expected.add(
          if cell == '#' { " #" } else { " {fillings.count(board => board[y][x] == color)}" }
        )
      }

      expected.add("\n")
    }
  }

  with_tool(() => {
    printed = run_command("odds - --exact", input: drawn.text())
    if fillings.is_empty() {
      expect (printed.exit_code, printed.stdout) == (3, "")
    } else {
      expect (printed.exit_code, unpadded(printed.stdout)) == (0, unpadded(expected))
    }
  })
}

fn unpadded(text: Str) -> List<Text> { text.lines().map(line => line.words().list().join(" ")) }

// Checks a printed board and its move against the model.
fn expect_playable(drawn: model.Level, fillings: [model.Drawing], printed: Str) {
  lines = printed.lines()
  board = lines[..lines.size - 1].map(line => copy line.bytes)
  expect fillings.has(board)

  ["swap", "row", row, "column", column, direction] =
    lines[lines.size - 1].words().list() else panic("a move follows the board")
  y = (row.trim_suffix(",").to_int() else panic("a row number")) - 1
  x = (column.to_int() else panic("a column number")) - 1
  expect direction is "right" | "down"
  expect drawn.is_move(board, y, x, y + Int(direction == "down"), x + Int(direction == "right"))
}

fn options_for(wanted: [model.Put]) -> Text {
  wanted.map(put => " --put {put.y + 1},{put.x + 1},{Char(put.letter)}").join("")
}

fn expect_model_deals(drawn: model.Level, is_wide: Bool, wanted: [model.Put] = []) {
  fillings = drawn.fillings().filter(board => model.has_puts(board, wanted))
  options = (if is_wide { " --wide --attempts 5000" } else { "" }) + options_for(wanted)
  dealt = run_command("deal - -n 3 --seed 7 --show-move{options}", input: drawn.text())
  if not drawn.allows(wanted) {
    expect (dealt.exit_code, dealt.stdout) == (2, "")
    expect dealt.stderr.contains("--put")
  } else if (if is_wide { drawn.has_fixed_line(wanted) } else { fillings.is_empty() }) {
    expect (dealt.exit_code, dealt.stdout) == (3, "")
  } else if not fillings.any(board => drawn.has_move(board)) {
    expect (dealt.exit_code, dealt.stdout) == (1, "")
  } else {
    expect (dealt.exit_code, dealt.stderr) == (0, "")
    printed = dealt.stdout.split_text("\n\n")
    expect printed.size == 3
    for board in printed { expect_playable(drawn, fillings, board) }
  }
}

test "prints playable boards for a generated level, if it has any" (sketch: Sketch) with scenarios {
  with_tool(() => for is_wide in [false, true] { expect_model_deals(sketch.level(), is_wide) })
}

test "prints the model's boards for generated puts" (sketch: Sketch, picks: [(u8, u8); 4])
    with scenarios {
  drawn = sketch.level()
  wanted = drawn.puts_from(picks)
  with_tool(
    () => for is_wide in [false, true] {
      for count in 1..=wanted.size { expect_model_deals(drawn, is_wide, wanted[..count]) }
    }
  )
}

test "blames a generated line on the tiles that make it, at any size" (
  sketch: Sketch,
  picks: [(u8, u8); 4],
) with scenarios {
  small = sketch.level()
  picked = small.puts_from(picks)

  // Few generated puts make a line, so the last choice has three in a row.
  in_a_row = List.filled_by(min(3, small.rows[0].size), x => model.Put { y: 0, x, letter: 'R' })
  wanted = each(picked[..0], picked[..1], picked[..], in_a_row[..])
  if not (small.allows(wanted) and small.has_fixed_line(wanted)) { return }

  // With this many open cells beside and below it, no level can be swept.
  rows = small.rows.map(row => concat([row, ".".repeat(20)]))
  large = model.Level { ..small, rows: rows + List.filled(20, List.filled(rows[0].size, u8('.'))) }
  level = if each(false, true) { large.text() } else { small.text() }
  command = if wanted.is_empty() { each("odds -", "deal -") } else { "deal -{options_for(wanted)}" }
  with_tool(
    () => for option in ["", " --wide"] {
      refused = run_command(command + option, input: level)
      expect (refused.exit_code, refused.stdout) == (3, "")
      expect refused.stderr.contains("fixed") == small.has_fixed_line()
      expect refused.stderr.contains("--put") == not small.has_fixed_line()
      expect not refused.stderr.contains("--wide")
    }
  )
}

test "prints playable boards for the chosen levels that have any" with scenarios {
  is_wide = each(false, true)
  with_tool(() => for drawn in model.chosen_levels() { expect_model_deals(drawn, is_wide) })
}

fn put_options(values: Str) -> Text { values.words().map(value => " --put {value}").join("") }

test "a put tile is dealt where it was put, and the player may swap it" with scenarios {
  command = "deal -{put_options("3,1,R 3,2,R 3,4,R")} --seed 1 --show-move{each("", " --wide")}"
  with_tool(() => {
    expect run_command(command, input: "colors RGB\n##R#\n##R#\n....\n##B#\n##B#\n")
      == CommandResult { stdout: "##R#\n##R#\nRRGR\n##B#\n##B#\nswap row 3, column 2 right\n" }
  })
}

test "puts apply to every board, and may fill the whole level" with scenarios {
  options = put_options("4,4,Y 4,3,P 4,2,B 4,1,G 3,5,Y 3,4,P 3,2,Y 3,1,B 2,5,R 2,4,G 2,3,R 2,2,R")
    + put_options("2,1,P 1,5,G 1,4,B 1,3,Y 1,2,O")
    + each("", " --wide")
  board = "#OYBG\nPRRGR\nBYOPY\nGBPY#\nswap row 2, column 4 right\n"
  with_tool(() => {
    write_file("level.txt", "colors RGBYPO\n#....\n.....\n..O..\n....#\n")
    expect run_command("deal level.txt{options} -n 2 --seed 5 --show-move")
      == CommandResult { stdout: "{board}\n{board}" }
  })
}

test "a put may be repeated, and its color may be a digit" with scenarios {
  options = put_options("1,12,2 1,9,2 1,10,4 1,11,2 1,9,2")
  with_tool(() => {
    expect run_command("deal -{options} --seed 9", input: "colors 1234\n3#######....\n")
      == CommandResult { stdout: "3#######2422\n" }
  })
}

test "a fixed tile stays fixed when its own color is put on it" with scenarios {
  command = "deal -{put_options("1,1,R 1,2,R 1,3,G 1,4,R")} --seed 1 --attempts 1"
  with_tool(() => {
    expect run_command(command, input: "colors RGB\nRR..\n") == CommandResult { stdout: "RRGR\n" }
    expect run_command(command, input: "colors RGB\n...R\n").exit_code == 1
  })
}

test "refuses a put that no board could have" with scenarios {
  (level, values, message) = each(
    ("..../....", "3,2,R", "3,2,R: that cell is outside the level"),
    ("..../....", "1,2,r", "1,2,r: that isn't one of the level's colors"),
    ("..../....", "2,4,R 1,1,B 2,4,G", "2,4,G: another --put gives that cell another color"),
    (".#../....", "1,2,R", "1,2,R: that cell is a hole"),
    ("GGG./....", "1,2,R", "1,2,R: that cell has a fixed tile of another color"),
  )

  command = "deal -{put_options(values)}{each("", " --seed 1", " --wide --seed 1")}"
  with_tool(() => {
    expect run_command(command, input: "colors RGB\n{level.replace("/", "\n")}\n")
      == refusal(2, "--put {message}")
  })
}

test "refuses a put that's malformed, or given to count or odds" with scenarios {
  command = each(
    "deal - --put 1,2,RG --seed 1",
    "deal - --put -1,2,R",
    "deal - --put",
    "odds - --put 1,2,R",
    "odds - --wide --put 1,2,R",
    "count - --put 1,2,R",
  )

  with_tool(() => {
    refused = run_command(command, input: "colors RGB\n....\n....\n")
    expect (refused.exit_code, refused.stdout) == (2, "")
    expect refused.stderr.contains("--put")
  })
}

test "puts that make a line deal nothing, and the level isn't blamed" with scenarios {
  options = put_options(each("1,2,G 1,3,G 1,4,G", "2,2,R 2,4,R")) + each("", " --wide")
  with_tool(() => {
    expect run_command("deal garden{options}") == refusal(
      3,
      "with the --put tiles in place, every way to fill this level has a ready-made line",
    )
  })
}

const red_row = "colors RGBYPO\nRRR......\n" + ".........\n".repeat(8)

test "puts that make a line are reported as that, on a level too large to sweep" with scenarios {
  rows = "##.....##/#.......#/........./...R.R.../....#..../...B.B.../........./#.......#/##.....##"
  meadow = model.Level("RGBYPO", rows).text()
  with_tool(() => {
    expect run_command("deal - --seed 1{put_options("3,3,R 3,4,R 3,5,R")}", input: meadow)
      == refusal(
        3,
        "with the --put tiles in place, every way to fill this level has a ready-made line",
      )
  })
}

test "fixed tiles that make a line get the blame, and not the size or a put" with scenarios {
  level = each(red_row, "colors RGB\nRRR..\n.....\n")
  command = each("odds -", "deal - --seed 1", "deal - --seed 1 --put 2,1,G") + each("", " --wide")
  with_tool(() => {
    expect run_command(command, input: level)
      == refusal(3, "this level's fixed tiles already make a line")
  })
}

test "a mistaken put is reported before a line is, and count reports no line" with scenarios {
  with_tool(() => {
    expect run_command("deal - --seed 1 --put 10,1,G{each("", " --wide")}", input: red_row)
      == refusal(2, "--put 10,1,G: that cell is outside the level")
    expect run_command("count -", input: red_row).exit_code == 2
    expect run_command("count -", input: "colors RGB\nRRR..\n") == CommandResult { stdout: "0\n" }
  })
}

test "--wide deals a closely scripted 9 by 9 within the default attempts" with scenarios {
  // With any color in each other cell, hardly one try in a million would have no line.
  script = model.drawing("RR.GG.RR./RR.GG.RR./........./GG.RR.GG./GG.RR.GG./........./".repeat(2))
  var wanted = List<model.Put>()
  for y, row in script[..9] {
    for x, letter in row {
      if letter != '.' { wanted.push(model.Put { y, x, letter }) }
    }
  }

  with_tool(() => {
    dealt = run_command(
      "deal - --wide -n 20 --seed 1{options_for(wanted)}",
      input: "colors RGBYPO\n" + ".........\n".repeat(9),
    )
    expect (dealt.exit_code, dealt.stderr) == (0, "")
    printed = dealt.stdout.trim().split_text("\n\n")
    expect printed.size == 20
    for text in printed {
      board = model.drawing(text.replace("\n", "/"))
      expect model.has_puts(board, wanted) and not model.has_line(board)
    }
  })
}

test "--wide deals and samples a 9 by 9 with many fixed pairs, by default" with scenarios {
  rows = "RR.GG.BB./RR.GG.BB./........./GG.BB.RR./GG.BB.RR./........./BB.RR.GG./BB.RR.GG./........."
  level = model.Level("RGBYPO", rows).text()
  with_tool(() => {
    dealt = run_command("deal - --wide --seed 1 -n 100", input: level)
    expect (dealt.exit_code, dealt.stderr) == (0, "")
    expect dealt == run_command("deal - --wide --seed 1 -n 100 --put 1,1,R", input: level)

    sampled = run_command("odds - --wide --seed 1 --samples 100", input: level)
    expect (sampled.exit_code, sampled.stderr) == (0, "")
  })
}

test "--wide deals a level whose fixed pairs force nearly every open cell" with scenarios {
  (pairs, filled) = (".GG.RR".repeat(4) + ".GG", "BGGBRR".repeat(4) + "BGG")
  holes = "##GG" + "#".repeat(30)
  board = "RRBR#RR{filled}\n##GG#RR{filled}\n{holes}\nswap row 1, column 3 right\n"
  with_tool(() => {
    expect run_command(
      "deal - --wide -n 2 --seed 1 --show-move",
      input: "colors RGB\nRR..#RR{pairs}\n##GG#RR{pairs}\n{holes}\n",
    ) == CommandResult { stdout: "{board}\n{board}" }
  })
}

test "--wide samples a level whose fixed pairs force every open cell" with scenarios {
  rows = model.drawing("RR.GG.RR.GG.RR.GG.RR.GG.RR/GG.RR.GG.RR.GG.RR.GG.RR.GG")
  drawn = model.Level { colors: "RGB", rows }
  expected = estimate_from(drawn, rows.map(row => row.replace(".", "B")))
    .replace("sample of 1", "sample of 200")
  with_tool(() => {
    printed = run_command("odds - --wide --samples 200 --seed 1", input: drawn.text())
    expect (printed.exit_code, unpadded(printed.stdout)) == (0, unpadded(expected))
  })
}

test "a seed repeats a run, and one without a seed says which it took" with scenarios {
  command = each("deal garden -n 2", "deal garden -n 2 --wide", "odds garden --wide --samples 50")
  with_tool(() => {
    first = run_command(command)
    seed = first.stderr.trim().trim_prefix("quiet-boards: dealing with --seed ")
    expect run_command("{command} --seed {seed}") == CommandResult { stdout: first.stdout }
    expect run_command(command).stdout != first.stdout
  })
}

test "a seed deals known boards of a level that's swept across" with scenarios {
  boards = """
    YGGY#BRYGRGYGRB#GBYB
    BBGRGGRGBRGBGBGYYGYR
    #BRBRRBG#GRGBBGRBRG#
    swap row 1, column 8 right

    BGBY#YBBGRBRRBY#BBGG
    GRGRRGGYGRYGRBYGYRGR
    #YGBRGGY#YBGGYRBGRB#
    swap row 1, column 2 right

    """
  with_tool(() => {
    expect run_command("deal - -n 2 --seed 11 --show-move", input: long_level)
      == CommandResult { stdout: boards }
  })
}

test "a seed deals a known wide board where fixed tiles rule colors out" with scenarios {
  rows = "##.....##/#.......#/........./...R.R.../....#..../...B.B.../........./#.......#/##.....##"
  meadow = model.Level("RGBYPO", rows).text()
  board = """
    ##YBGRP##
    #OOGRPGR#
    YRBOPBRPP
    PBYRYRYOY
    BRBG#GRYP
    BYYBYBBRR
    YOGRYPPGG
    #OOPOPPG#
    ##OBYYO##
    swap row 2, column 4 down

    """
  with_tool(() => {
    expect run_command("deal - --wide --seed 2 --show-move", input: meadow)
      == CommandResult { stdout: board }
  })
}

test "the boards that were dealt before the attempts ran out stay printed" with scenarios {
  boards = """
    RRGR
    swap row 1, column 3 right

    BBRB
    swap row 1, column 3 right

    GRGG
    swap row 1, column 1 right

    """
  with_tool(() => {
    unlucky =
      run_command("deal - -n 50 --attempts 10 --seed 2 --show-move", input: "colors RGB\n....\n")
    expect (unlucky.exit_code, unlucky.stdout) == (1, boards)
    expect unlucky.stderr.contains("in 10 attempts, with 3 of 50 dealt")
  })
}

test "when the attempts run out, it doesn't say that no playable board exists" with scenarios {
  with_tool(() => {
    expect run_command("deal strip --seed 1") == refusal(
      1,
      "no playable board turned up in 1,000 attempts, with 0 of 1 dealt. More --attempts may still find one",
    )

    // Few of this level's fillings have a move. The boards that were dealt before giving up are
    // kept.
    unlucky = run_command("deal - -n 50 --attempts 10 --seed 1", input: "colors RGB\n....")
    expect unlucky.exit_code == 1
    dealt = unlucky.stdout.split_text("\n\n").size
    expect unlucky.stderr.contains("in 10 attempts, with {dealt} of 50 dealt")
  })
}

test "where no color is ruled out, a seed gives the wide results that it always has"
    with scenarios {
  first = "#GBRR#\nGYRBYY\nYBB#YR\nGYRRGG\nswap row 3, column 1 right\n"
  second = "#RGBG#\nGBRBYG\nRBY#YY\nRYBRBY\nswap row 2, column 5 right\n"
  with_tool(() => {
    expect run_command("deal garden --wide -n 2 --seed 1 --show-move")
      == CommandResult { stdout: "{first}\n{second}" }
    expect run_command("odds garden --wide --seed 1").stdout.lines()[3]
      == "    #  ~25.7  ~21.3  ~25.4  ~26.2      #"
  })
}

test "with --put, a seed deals the wide board that it always has" with scenarios {
  with_tool(() => {
    expect run_command("deal - --wide --seed 1 --put 1,1,R", input: "colors RGBY\nRR....\n..G.G.\n")
      == CommandResult { stdout: "RRYBYY\nYBGBGY\n" }
  })
}

test "--wide deals the only playable board, with its move" with scenarios {
  level = "colors RGBY\n##GG\n##GG\nRR..\n##BB\n##BB\n"
  board = "##GG\n##GG\nRRYR\n##BB\n##BB\nswap row 3, column 3 right\n"
  with_tool(() => {
    expect run_command("deal - --wide -n 2 --seed 7 --show-move", input: level)
      == CommandResult { stdout: "{board}\n{board}" }
  })
}

test "--wide deals a level that's too wide to sweep, whatever --memory says" with scenarios {
  level = "colors RGBYPO\n" + "............\n".repeat(12)
  with_tool(() => {
    dealt = run_command("deal - --wide --seed 1 --memory 1", input: level)
    expect (dealt.exit_code, dealt.stderr) == (0, "")
    expect dealt == run_command("deal - --wide --seed 1", input: level)

    board = dealt.stdout.lines().map(line => copy line.bytes)
    expect board.map(row => row.size) == List.filled(12, 12)
    expect not model.has_line(board)
  })
}

test "--wide runs out of attempts on a level with no filling, and claims no more" with scenarios {
  level = "colors RGB\nRR.GG\n##B##\n##B##\n"
  with_tool(() => {
    expect run_command("deal - --wide --seed 1 --attempts 50", input: level) == refusal(
      1,
      "no playable board turned up in 50 attempts, with 0 of 1 dealt. More --attempts may still find one",
    )
  })
}

test "--wide keeps the boards that it dealt before its attempts ran out" with scenarios {
  with_tool(() => {
    unlucky = run_command("deal garden --wide -n 500 --attempts 12 --seed 1")
    expect unlucky.exit_code == 1 and unlucky.stdout != ""
    dealt = unlucky.stdout.split_text("\n\n").size
    expect unlucky.stderr.contains("in 12 attempts, with {dealt} of 500 dealt")
    expect run_command("deal garden --wide -n {dealt} --seed 1").stdout == unlucky.stdout
  })
}

test "--wide exits with 3 if the fixed tiles make a line" with scenarios {
  level = "colors RGBYPO\n" + ".........\n".repeat(6) + "........O\n".repeat(3)
  with_tool(() => {
    expect run_command("{each("deal", "odds")} - --wide --seed 1", input: level)
      == refusal(3, "this level's fixed tiles already make a line")
  })
}

test "an estimate marks an open cell with ~, even if its color is forced" with scenarios {
  level = "colors RGBYP\n##B##\n##B##\nRR.GG\n##Y##\n##Y##\n"
  estimate = """
    Estimated from a sample of 1200

    Percent with R:
       #     #     0     #     #
       #     #     0     #     #
     100   100  ~0.0     0     0
       #     #     0     #     #
       #     #     0     #     #

    Percent with G:
       #     #     0     #     #
       #     #     0     #     #
       0     0  ~0.0   100   100
       #     #     0     #     #
       #     #     0     #     #

    Percent with B:
       #     #   100     #     #
       #     #   100     #     #
       0     0  ~0.0     0     0
       #     #     0     #     #
       #     #     0     #     #

    Percent with Y:
       #     #     0     #     #
       #     #     0     #     #
       0     0  ~0.0     0     0
       #     #   100     #     #
       #     #   100     #     #

    Percent with P:
         #       #       0       #       #
         #       #       0       #       #
         0       0  ~100.0       0       0
         #       #       0       #       #
         #       #       0       #       #

    """
  with_tool(() => {
    expect run_command("odds - --wide --samples 1200 --seed 3", input: level)
      == CommandResult { stdout: estimate }
  })
}

test "a sample of one shows a filling of a generated level" (sketch: Sketch) with scenarios {
  drawn = sketch.level()
  fillings = drawn.fillings()
  with_tool(() => {
    printed = run_command("odds - --wide --samples 1 --attempts 5000 --seed 1", input: drawn.text())
    if fillings.is_empty() {
      expect (printed.exit_code, printed.stdout) == (if drawn.has_fixed_line() { 3 } else { 1 }, "")
    } else {
      expect printed.exit_code == 0
      lines = unpadded(printed.stdout)
      expect fillings.any(board => lines == unpadded(estimate_from(drawn, board)))
    }
  })
}

fn estimate_from(drawn: model.Level, board: model.Drawing) -> Text {
  var text = "Estimated from a sample of 1\n"
  for color in drawn.colors.bytes {
    text.add("\nPercent with {Char(color)}:\n")
    for y, row in drawn.rows {
      for x, cell in row {
        percent = if board[y][x] == color { 100 } else { 0 }
        text.add(match cell {
          '#' => " #"
          '.' => " ~{percent}.0"
          else => " {percent}"
        })
      }

      text.add("\n")
    }
  }

  text
}

test "an estimate takes 10,000 samples by default, whatever --memory says" with scenarios {
  level = "colors RGBYPOWK\n" + "......\n".repeat(6)
  with_tool(() => {
    printed = run_command("odds - --wide --seed 1 --memory 1", input: level)
    expect (printed.exit_code, printed.stderr) == (0, "")
    expect printed.stdout.starts_with("Estimated from a sample of 10000\n\nPercent with R:\n~1")
  })
}

test "when a sample's attempts run out, no estimate is printed" with scenarios {
  with_tool(() => {
    expect run_command(
      "odds - --wide --seed 1 --attempts 50",
      input: "colors RGB\nRR.GG\n##B##\n##B##\n",
    )
      == refusal(
        1,
        "no filling turned up in 50 attempts, with 0 of 10000 sampled. More --attempts may still find one",
      )

    unlucky = run_command("odds garden --wide --seed 1 --attempts 12")
    expect (unlucky.exit_code, unlucky.stdout) == (1, "")
    expect not unlucky.stderr.contains("with 0 of")
  })
}

test "refuses options that don't go together" with scenarios {
  (command, reason) = each(
    ("odds garden --wide --exact", "can't be used with --exact"),
    ("count garden --wide", "unknown option --wide"),
    ("odds garden --samples 10000", "--samples needs --wide"),
    ("odds garden --exact --seed 1", "--seed needs --wide"),
    ("odds garden --attempts 1000000", "--attempts needs --wide"),
    ("odds garden --wide --samples 0", "--samples"),
    ("odds garden --wide --attempts 0", "--attempts"),
  )

  with_tool(() => {
    refused = run_command(command)
    expect (refused.exit_code, refused.stdout) == (2, "")
    expect refused.stderr.contains(reason)
  })
}

test "refuses numbers that make no sense" with scenarios {
  with_tool(() => {
    refused = run_command("deal garden {each("-n 0", "--attempts 0", "--seed -1", "--memory 0")}")
    expect (refused.exit_code, refused.stdout) == (2, "")
  })
}

test "a level that can't avoid a line has a count of 0, no odds and no deal" with scenarios {
  level = "colors RGB\nRR.GG\n##B##\n##B##\n"
  with_tool(() => {
    expect run_command("count -", input: level) == CommandResult { stdout: "0\n" }
    expect run_command(each("odds -", "deal -"), input: level)
      == refusal(3, "every way to fill this level has a ready-made line")
  })
}

test "refuses a level that's missing or malformed" with scenarios {
  with_tool(() => {
    expect run_command("count x") == refusal(2, "\"x\": no such file or folder")
    expect run_command("count ragged") == refusal(2, "line 3: this row isn't as long as the first")
  })
}

test "refuses rows that are indented differently" with scenarios {
  (command, rows) = each(
    ("deal - --seed 1", "R..\n R..\n  R..\n"),
    ("count -", "...\n ...\n  ...\n"),
    ("odds -", "\t...\n ...\n"),
    ("count -", " ..\n....\n ..\n"),
  )

  message = "this row's indentation differs from the first row's. Draw holes as '#'"
  with_tool(() => {
    expect run_command(command, input: "colors RGB\n{rows}") == refusal(2, "line 3: {message}")
  })
}

test "refuses a blank line between rows" with scenarios {
  message = "a blank line can't come between rows. Draw holes as '#'"
  with_tool(() => {
    expect run_command("{each("count", "odds", "deal")} gapped") == refusal(2, "line 4: {message}")
    expect run_command("odds -", input: "colors RGB\r\n...\r\n\r\n  ..X.\r\n")
      == refusal(2, "line 3: {message}")
  })
}

test "counts those shapes when their holes are drawn as '#'" with scenarios {
  with_tool(() => {
    expect run_command("count -", input: "colors RGB\nR..##\n#R..#\n##R..\n")
      == CommandResult { stdout: "480\n" }
    expect run_command("count -", input: "colors RGB\n...##\n#...#\n##...\n")
      == CommandResult { stdout: "12288\n" }
    expect run_command("count -", input: "colors RGB\n...\n...\n###\n...\n")
      == CommandResult { stdout: "13824\n" }
  })
}

test "white space around the whole board changes no answer" with scenarios {
  square = "\n colors RGB\r\n\r\n    ...  \r\n    ...\r\n    ... \r\n  \r\n\r\n"
  garden = "colors RGBY\n\n\t#....#\n\t..R... \n\t...#..\n\t.Y....\n\n"
  with_tool(() => {
    expect run_command("count -", input: square) == CommandResult { stdout: "9750\n" }
    expect run_command("odds -", input: garden) == run_command("odds garden")
    expect run_command("deal - --seed 1", input: garden)
      == CommandResult { stdout: "#YYGG#\nGBRYGG\nRRG#BG\nGYGBBR\n" }
  })
}

test "refuses a level that's too large" with scenarios {
  with_tool(() => {
    expect run_command("count - --memory 100", input: "colors RGBY\n" + "........\n".repeat(8))
      == refusal(2, "this level needs about 1152 MB, and --memory allows 100")
    expect run_command("count -", input: "colors RGBY\n" + "............\n".repeat(12))
      == refusal(2, "this level is too wide to sweep in either direction")
  })
}

test "odds and deal suggest trying --wide on a level that's too large" with scenarios {
  (command, advice) = each(
    ("odds -", "Try --wide, which may be able to estimate its odds"),
    ("deal - --seed 1", "Try --wide, which may be able to deal it without a count"),
  )

  with_tool(() => {
    expect run_command(command, input: "colors RGBYPO\n" + "............\n".repeat(12))
      == refusal(2, "this level is too wide to sweep in either direction. {advice}")

    refused = run_command(command, input: "colors RGBY\n" + ".........\n".repeat(9))
    expect (refused.exit_code, refused.stdout) == (2, "")
    expect refused.stderr.ends_with("MB, and --memory allows 4000. {advice}\n")
  })
}

test "prints the help, for the tool or for one command" with scenarios {
  help = """
    usage: quiet-boards [options] COMMAND
    Counts and deals the ways to fill a tile-matching level with no three of one color in a line.
    LEVEL is a file, or - for standard input. It has a line such as "colors RGB", and then the rows,
    with . for an open cell, # for a hole and a color's letter for a fixed tile.
      --memory MB  refuse a level that needs more megabytes than this (at least 1) (4000 by default)
      count LEVEL  print how many fillings have no line
      odds LEVEL   print each cell's color odds among those fillings
      deal LEVEL   print random fillings that have a legal move
      -h, --help

    """
  with_tool(() => {
    expect run_command("--help") == CommandResult { stdout: help }
    expect run_command("deal --help").stdout
      .starts_with("usage: quiet-boards deal [options] LEVEL\n")
  })
}

test "a reader that goes away ends the tool with 141" with scenarios {
  with_tool(() => {
    process = start_command(each("count strip", "--help"))
    process.close_output()
    expect process.wait_for_exit(1m) == 141
  })
}

// `deal`, with --wide and without.
import server/scenarios { CommandResult }
import /src/main { put_options, run_on, with_tool }
import /src/model { Sketch }

// Checks a printed board and its move against the model.
fn expect_playable(drawn: model.Level, fillings: [model.Drawing], printed: Str) {
  lines = printed.lines()
  board = lines[..lines.size - 1].map(line => copy line.bytes)
  expect fillings.has(board)

  ["swap", "row", row, "column", column, direction] =
    lines[lines.size - 1].words().list() else panic("a move follows the board")
  y = (row.trim_suffix(",").to_int() else panic("a row number")) - 1
  x = (column.to_int() else panic("a column number")) - 1
  expect direction is "right" | "down"
  expect drawn.is_move(board, y, x, y + Int(direction == "down"), x + Int(direction == "right"))
}

pub fn expect_model_deals(drawn: model.Level, is_wide: Bool, wanted: [model.Put] = []) {
  fillings = drawn.fillings().filter(board => model.has_puts(board, wanted))
  options = (if is_wide { " --wide --attempts 5000" } else { "" }) + put_options(wanted)
  dealt = run_on(drawn, "deal - -n 3 --seed 7 --show-move{options}")
  if not drawn.allows(wanted) {
    expect (dealt.exit_code, dealt.stdout) == (2, "")
    expect dealt.stderr.contains("--put")
  } else if (if is_wide { drawn.has_fixed_line(wanted) } else { fillings.is_empty() }) {
    expect (dealt.exit_code, dealt.stdout) == (3, "")
  } else if not fillings.any(board => drawn.has_move(board)) {
    expect (dealt.exit_code, dealt.stdout) == (1, "")
  } else {
    expect (dealt.exit_code, dealt.stderr) == (0, "")
    printed = dealt.stdout.split_text("\n\n")
    expect printed.size == 3
    for board in printed { expect_playable(drawn, fillings, board) }
  }
}

test "prints playable boards for a generated level, if it has any" (sketch: Sketch) with scenarios {
  with_tool(() => for is_wide in [false, true] { expect_model_deals(sketch.level(), is_wide) })
}

test "prints playable boards for the chosen levels that have any" with scenarios {
  is_wide = each(false, true)
  with_tool(() => for drawn in model.chosen_levels() { expect_model_deals(drawn, is_wide) })
}

test "--wide deals the only playable board, with its move" with scenarios {
  level = model.Level("RGBY", "##GG/##GG/RR../##BB/##BB")
  board = "##GG\n##GG\nRRYR\n##BB\n##BB\nswap row 3, column 3 right\n"
  with_tool(() => {
    expect run_on(level, "deal - --wide -n 2 --seed 7 --show-move")
      == CommandResult { stdout: "{board}\n{board}" }
  })
}

test "--wide deals a level that's too wide to sweep, whatever --memory says" with scenarios {
  level = model.open_level("RGBYPO", 12, 12)
  with_tool(() => {
    dealt = run_on(level, "deal - --wide --seed 1 --memory 1")
    expect (dealt.exit_code, dealt.stderr) == (0, "")
    expect dealt == run_on(level, "deal - --wide --seed 1")

    board = dealt.stdout.lines().map(line => copy line.bytes)
    expect board.map(row => row.size) == List.filled(12, 12)
    expect not model.has_line(board)
  })
}

test "--wide deals and samples a 9 by 9 with many fixed pairs, by default" with scenarios {
  rows = "RR.GG.BB./RR.GG.BB./........./GG.BB.RR./GG.BB.RR./........./BB.RR.GG./BB.RR.GG./........."
  level = model.Level("RGBYPO", rows)
  with_tool(() => {
    dealt = run_on(level, "deal - --wide --seed 1 -n 100")
    expect (dealt.exit_code, dealt.stderr) == (0, "")
    expect dealt == run_on(level, "deal - --wide --seed 1 -n 100 --put 1,1,R")

    sampled = run_on(level, "odds - --wide --seed 1 --samples 100")
    expect (sampled.exit_code, sampled.stderr) == (0, "")
  })
}

test "--wide deals a level whose fixed pairs force nearly every open cell" with scenarios {
  (pairs, filled) = (".GG.RR".repeat(4) + ".GG", "BGGBRR".repeat(4) + "BGG")
  holes = "##GG" + "#".repeat(30)
  level = model.Level("RGB", "RR..#RR{pairs}/##GG#RR{pairs}/{holes}")
  board = "RRBR#RR{filled}\n##GG#RR{filled}\n{holes}\nswap row 1, column 3 right\n"
  with_tool(() => {
    expect run_on(level, "deal - --wide -n 2 --seed 1 --show-move")
      == CommandResult { stdout: "{board}\n{board}" }
  })
}

// `odds --wide`, which estimates from a sample.
import server/scenarios { CommandResult }
import /src/main { run_on, unpadded, with_tool }
import /src/model { Sketch }

test "an estimate marks an open cell with ~, even if its color is forced" with scenarios {
  level = model.Level("RGBYP", "##B##/##B##/RR.GG/##Y##/##Y##")
  estimate = """
    Estimated from a sample of 1200

    Percent with R:
       #     #     0     #     #
       #     #     0     #     #
     100   100  ~0.0     0     0
       #     #     0     #     #
       #     #     0     #     #

    Percent with G:
       #     #     0     #     #
       #     #     0     #     #
       0     0  ~0.0   100   100
       #     #     0     #     #
       #     #     0     #     #

    Percent with B:
       #     #   100     #     #
       #     #   100     #     #
       0     0  ~0.0     0     0
       #     #     0     #     #
       #     #     0     #     #

    Percent with Y:
       #     #     0     #     #
       #     #     0     #     #
       0     0  ~0.0     0     0
       #     #   100     #     #
       #     #   100     #     #

    Percent with P:
         #       #       0       #       #
         #       #       0       #       #
         0       0  ~100.0       0       0
         #       #       0       #       #
         #       #       0       #       #

    """
  with_tool(() => {
    expect run_on(level, "odds - --wide --samples 1200 --seed 3")
      == CommandResult { stdout: estimate }
  })
}

test "an estimate takes 10,000 samples by default, whatever --memory says" with scenarios {
  level = model.open_level("RGBYPOWK", 6, 6)
  with_tool(() => {
    printed = run_on(level, "odds - --wide --seed 1 --memory 1")
    expect (printed.exit_code, printed.stderr) == (0, "")
    expect printed.stdout.starts_with("Estimated from a sample of 10000\n\nPercent with R:\n~1")
  })
}

fn estimate_from(drawn: model.Level, board: model.Drawing) -> Text {
  var text = "Estimated from a sample of 1\n"
  for color in drawn.colors.bytes {
    text.add("\nPercent with {Char(color)}:\n")
    for y, row in drawn.rows {
      for x, cell in row {
        percent = if board[y][x] == color { 100 } else { 0 }
        text.add(match cell {
          '#' => " #"
          '.' => " ~{percent}.0"
          else => " {percent}"
        })
      }

      text.add("\n")
    }
  }

  text
}

test "a sample of one shows a filling of a generated level" (sketch: Sketch) with scenarios {
  drawn = sketch.level()
  fillings = drawn.fillings()
  with_tool(() => {
    printed = run_on(drawn, "odds - --wide --samples 1 --attempts 5000 --seed 1")
    if fillings.is_empty() {
      expect (printed.exit_code, printed.stdout) == (if drawn.has_fixed_line() { 3 } else { 1 }, "")
    } else {
      expect printed.exit_code == 0
      lines = unpadded(printed.stdout)
      expect fillings.any(board => lines == unpadded(estimate_from(drawn, board)))
    }
  })
}

test "--wide samples a level whose fixed pairs force every open cell" with scenarios {
  drawn = model.Level("RGB", "RR.GG.RR.GG.RR.GG.RR.GG.RR/GG.RR.GG.RR.GG.RR.GG.RR.GG")
  expected = estimate_from(drawn, drawn.rows.map(row => row.replace(".", "B")))
    .replace("sample of 1", "sample of 200")
  with_tool(() => {
    printed = run_on(drawn, "odds - --wide --samples 200 --seed 1")
    expect (printed.exit_code, unpadded(printed.stdout)) == (0, unpadded(expected))
  })
}

// `count` and the exact `odds`, and the levels that are too large to sweep.
import server/scenarios { CommandResult }
import /src/main { corridor, refusal, run_on, unpadded, with_tool }
import /src/model { Sketch }

test "counts a level that's much wider than it's tall" with scenarios {
  with_tool(() => {
    expect run_on(corridor, "count -")
      == CommandResult { stdout: "146096711284532519769130498167\n" }
  })
}

test "prints the odds of each color in each cell" with scenarios {
  level = model.Level("RGB", "RR.#/.#..")
  percentages = """
    Fillings with no line: 54

    Percent with R:
     100   100     0     #
    33.3     #  33.3  33.3

    Percent with G:
       0     0  50.0     #
    33.3     #  33.3  33.3

    Percent with B:
       0     0  50.0     #
    33.3     #  33.3  33.3

    """
  with_tool(() => {
    expect run_on(level, "odds -") == CommandResult { stdout: percentages }
    expect run_on(level, "odds - --exact").stdout
      .contains("Fillings with R:\n54  54   0   #\n18   #  18  18\n")
  })
}

test "rounds a percentage that's a tie to the even tenth" with scenarios {
  // 31.2 stands for 110 of the 352 fillings, which is 31.25%.
  percentages = """
    Fillings with no line: 352

    Percent with R:
       0     0  50.0  31.2  31.2
       0  36.4  36.4  31.8     #

    Percent with G:
       0     0  50.0  31.2  31.2
     100  27.3  27.3  36.4     #

    Percent with B:
     100   100     0  37.5  37.5
       0  36.4  36.4  31.8     #

    """
  with_tool(() => {
    expect run_on(model.Level("RGB", "BB.../G...#"), "odds -")
      == CommandResult { stdout: percentages }
  })
}

test "prints the model's tallies for a generated level" (sketch: Sketch) with scenarios {
  drawn = sketch.level()
  fillings = drawn.fillings()
  var expected = "Fillings with no line: {fillings.size}\n"
  for color in drawn.colors.bytes {
    expected.add("\nFillings with {Char(color)}:\n")
    for y, row in drawn.rows {
      for x, cell in row {
        expected.add(
          if cell == '#' { " #" } else { " {fillings.count(board => board[y][x] == color)}" }
        )
      }

      expected.add("\n")
    }
  }

  with_tool(() => {
    printed = run_on(drawn, "odds - --exact")
    if fillings.is_empty() {
      expect (printed.exit_code, printed.stdout) == (3, "")
    } else {
      expect (printed.exit_code, unpadded(printed.stdout)) == (0, unpadded(expected))
    }
  })
}

test "refuses a level that's too large" with scenarios {
  with_tool(() => {
    expect run_on(model.open_level("RGBY", 8, 8), "count - --memory 100")
      == refusal(2, "this level needs about 1152 MB, and --memory allows 100")
    expect run_on(model.open_level("RGBY", 12, 12), "count -")
      == refusal(2, "this level is too wide to sweep in either direction")
  })
}

test "odds and deal suggest trying --wide on a level that's too large" with scenarios {
  (command, advice) = each(
    ("odds -", "Try --wide, which may be able to estimate its odds"),
    ("deal - --seed 1", "Try --wide, which may be able to deal it without a count"),
  )

  with_tool(() => {
    expect run_on(model.open_level("RGBYPO", 12, 12), command)
      == refusal(2, "this level is too wide to sweep in either direction. {advice}")

    refused = run_on(model.open_level("RGBY", 9, 9), command)
    expect (refused.exit_code, refused.stdout) == (2, "")
    expect refused.stderr.ends_with("MB, and --memory allows 4000. {advice}\n")
  })
}

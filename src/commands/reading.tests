// Reading a level's text, and refusing one that's badly drawn.
import server/scenarios { CommandResult, run_command, write_file }
import /src/main { garden, refusal, run_on, strip, with_tool }
import /src/model

test "counts a level from a file or from standard input" with scenarios {
  with_tool(() => {
    write_file("strip", strip.text())
    expect run_command("count strip") == CommandResult { stdout: "24\n" }
    expect run_on(model.Level("RGBY", "./#"), "count -") == CommandResult { stdout: "4\n" }
  })
}

test "a level may have up to eight colors" with scenarios {
  with_tool(() => {
    expect run_on(model.Level("RGBYPOWK", "K../.#./..W/..."), "count -")
      == CommandResult { stdout: "120578599\n" }
    expect run_on(model.Level("RGBYPOWKC", "..."), "count -")
      == refusal(2, "line 1: the colors must be three to eight different letters or digits")
  })
}

test "tells colors apart by case, and reads past a byte-order mark" with scenarios {
  tallies = """
    Fillings with no line: 72

    Fillings with a:
    72  18  18   #
    24   #  24   0

    Fillings with A:
     0  27  27   #
    24   #  24   0

    Fillings with 1:
     0  27  27   #
    24   #  24  72

    """
  with_tool(() => {
    expect run_command("odds - --exact", input: "\u{feff}colors aA1\na..#\n.#.1\n")
      == CommandResult { stdout: tallies }
  })
}

test "white space around the whole board changes no answer" with scenarios {
  square = "\n colors RGB\r\n\r\n    ...  \r\n    ...\r\n    ... \r\n  \r\n\r\n"
  indented = "colors RGBY\n\n\t#....#\n\t..R... \n\t...#..\n\t.Y....\n\n"
  with_tool(() => {
    expect run_command("count -", input: square) == CommandResult { stdout: "9750\n" }

    write_file("garden", garden.text())
    expect run_command("odds -", input: indented) == run_command("odds garden")
    expect run_command("deal - --seed 1", input: indented)
      == CommandResult { stdout: "#YYGG#\nGBRYGG\nRRG#BG\nGYGBBR\n" }
  })
}

test "counts slanted and split levels whose holes are drawn as '#'" with scenarios {
  with_tool(() => {
    expect run_on(model.Level("RGB", "R..##/#R..#/##R.."), "count -")
      == CommandResult { stdout: "480\n" }
    expect run_on(model.Level("RGB", "...##/#...#/##..."), "count -")
      == CommandResult { stdout: "12288\n" }
    expect run_on(model.Level("RGB", ".../.../###/..."), "count -")
      == CommandResult { stdout: "13824\n" }
  })
}

test "refuses a level that's missing or malformed" with scenarios {
  with_tool(() => {
    expect run_command("count x") == refusal(2, "\"x\": no such file or folder")
    write_file("ragged", "colors RGB\n...\n..\n")
    expect run_command("count ragged") == refusal(2, "line 3: this row isn't as long as the first")
  })
}

test "refuses rows that are indented differently" with scenarios {
  (command, rows) = each(
    ("deal - --seed 1", "R..\n R..\n  R..\n"),
    ("count -", "...\n ...\n  ...\n"),
    ("odds -", "\t...\n ...\n"),
    ("count -", " ..\n....\n ..\n"),
  )

  message = "this row's indentation differs from the first row's. Draw holes as '#'"
  with_tool(() => {
    expect run_command(command, input: "colors RGB\n{rows}") == refusal(2, "line 3: {message}")
  })
}

test "refuses a blank line between rows" with scenarios {
  message = "a blank line can't come between rows. Draw holes as '#'"
  with_tool(() => {
    write_file("gapped", "colors RGB\n...\n...\n   \n...\n")
    expect run_command("{each("count", "odds", "deal")} gapped") == refusal(2, "line 4: {message}")
    expect run_command("odds -", input: "colors RGB\r\n...\r\n\r\n  ..X.\r\n")
      == refusal(2, "line 3: {message}")
  })
}

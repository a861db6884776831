// These tests run the real main on a simulated machine.
import server/scenarios { CommandResult, run_command, start_command }

const files = [("strip", "colors RGB\n...\n"), ("ragged", "colors RGB\n...\n..\n")]

fn with_tool(scene: fn()) {
  scenarios.run(main, autostart: false, files: files.map(x => (x.0, x.1.bytes)), scene)
}

fn refusal(exit_code: u8, message: Str) -> CommandResult {
  CommandResult { exit_code, stderr: "quiet-boards: {message}\n" }
}

test "counts a level from a file or from standard input" with scenarios {
  with_tool(() => {
    expect run_command("count strip") == CommandResult { stdout: "24\n" }
    expect run_command("count -", input: "colors RGBY\n.\n#\n") == CommandResult { stdout: "4\n" }
  })
}

test "prints the odds of each color in each cell" with scenarios {
  level = "colors RGB\nRR.#\n.#..\n"
  percentages = """
    Fillings with no line: 54

    Percent with R:
     100   100     0     #
    33.3     #  33.3  33.3

    Percent with G:
       0     0  50.0     #
    33.3     #  33.3  33.3

    Percent with B:
       0     0  50.0     #
    33.3     #  33.3  33.3

    """
  with_tool(() => {
    expect run_command("odds -", input: level) == CommandResult { stdout: percentages }
    expect run_command("odds - --exact", input: level).stdout
      .contains("Fillings with R:\n54  54   0   #\n18   #  18  18\n")
  })
}

test "a level that can't avoid a line has a count of 0, and no odds" with scenarios {
  level = "colors RGB\nRR.GG\n##B##\n##B##\n"
  with_tool(() => {
    expect run_command("count -", input: level) == CommandResult { stdout: "0\n" }
    expect run_command("odds -", input: level)
      == refusal(3, "every way to fill this level has a ready-made line")
  })
}

test "refuses a level that's missing or malformed" with scenarios {
  with_tool(() => {
    expect run_command("count x") == refusal(2, "\"x\": no such file or folder")
    expect run_command("count ragged") == refusal(2, "line 3: this row isn't as long as the first")
  })
}

test "refuses a level that's too large" with scenarios {
  with_tool(() => {
    expect run_command("count - --memory 100", input: "colors RGBY\n" + "........\n".repeat(8))
      == refusal(2, "this level needs about 940 MB, and --memory allows 100")
    expect run_command("count -", input: "colors RGBY\n" + "............\n".repeat(12))
      == refusal(2, "this level is too wide to sweep in either direction")
  })
}

test "a reader that goes away ends the tool with 141" with scenarios {
  with_tool(() => {
    process = start_command("count strip")
    process.close_output()
    expect process.wait_for_exit(1m) == 141
  })
}

// Levels and puts that leave no way to avoid a ready-made line.
import server/scenarios { CommandResult }
import /src/main { garden, meadow, put_options, refusal, run_on, unfillable, with_tool }
import /src/model { Sketch }

// These are too large to sweep.
const red_row = model.Level("RGBYPO", "RRR......" + "/.........".repeat(8))

const orange_column =
  model.Level("RGBYPO", "........./".repeat(6) + "........O/........O/........O")

test "fixed tiles that make a line get the blame, and not the size or a put" with scenarios {
  level = each(red_row, orange_column, model.Level("RGB", "RRR../....."))
  command = each(
    "odds -",
    "odds - --wide",
    "odds - --wide --seed 1",
    "deal - --seed 1",
    "deal - --seed 1 --wide",
    "deal - --seed 1 --put 2,1,G",
    "deal - --seed 1 --put 2,1,G --wide",
  )

  with_tool(() => {
    expect run_on(level, command) == refusal(3, "this level's fixed tiles already make a line")
  })
}

test "puts that make a line get the blame, and not the level or its size" with scenarios {
  (level, options) = each(
    (garden, "--put 1,2,G --put 1,3,G --put 1,4,G"),
    (garden, "--put 2,2,R --put 2,4,R"),
    (meadow, "--seed 1 --put 3,3,R --put 3,4,R --put 3,5,R"),
  )

  with_tool(() => {
    expect run_on(level, "deal - {options}{each("", " --wide")}") == refusal(
      3,
      "with the --put tiles in place, every way to fill this level has a ready-made line",
    )
  })
}

test "blames a generated line on the tiles that make it, at any size" (
  sketch: Sketch,
  picks: [(u8, u8); 4],
) with scenarios {
  small = sketch.level()
  picked = small.puts_from(picks)

  // Few generated puts make a line, so the last choice has three in a row.
  in_a_row = List.filled_by(min(3, small.rows[0].size), x => model.Put { y: 0, x, letter: 'R' })
  wanted = each(picked[..0], picked[..1], picked[..], in_a_row[..])
  if not (small.allows(wanted) and small.has_fixed_line(wanted)) { return }

  // With this many open cells beside and below it, no level can be swept.
  rows = small.rows.map(row => concat([row, ".".repeat(20)]))
  large = model.Level { ..small, rows: rows + List.filled(20, List.filled(rows[0].size, u8('.'))) }
  level = each(small, large)
  command = if wanted.is_empty() { each("odds -", "deal -") } else { "deal -{put_options(wanted)}" }
  with_tool(
    () => for option in ["", " --wide"] {
      refused = run_on(level, command + option)
      expect (refused.exit_code, refused.stdout) == (3, "")
      expect refused.stderr.contains("fixed") == small.has_fixed_line()
      expect refused.stderr.contains("--put") == not small.has_fixed_line()
      expect not refused.stderr.contains("--wide")
    }
  )
}

test "a mistaken put is reported before a line is, and count reports no line" with scenarios {
  with_tool(() => {
    expect run_on(red_row, "deal - --seed 1 --put 10,1,G{each("", " --wide")}")
      == refusal(2, "--put 10,1,G: that cell is outside the level")
    expect run_on(red_row, "count -").exit_code == 2
    expect run_on(model.Level("RGB", "RRR.."), "count -") == CommandResult { stdout: "0\n" }
  })
}

test "a level that can't avoid a line has a count of 0, no odds and no deal" with scenarios {
  with_tool(() => {
    expect run_on(unfillable, "count -") == CommandResult { stdout: "0\n" }
    expect run_on(unfillable, each("odds -", "deal -"))
      == refusal(3, "every way to fill this level has a ready-made line")
  })
}

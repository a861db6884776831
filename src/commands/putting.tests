// `deal --put`. Puts that make a line are in lines.tests.
import server/scenarios { CommandResult, run_command, write_file }
import /src/main { put_options, refusal, run_on, with_tool }
import /src/model { Sketch }
import ./dealing { expect_model_deals }

test "a put tile is dealt where it was put, and the player may swap it" with scenarios {
  level = model.Level("RGB", "##R#/##R#/..../##B#/##B#")
  command = "deal - --put 3,1,R --put 3,2,R --put 3,4,R --seed 1 --show-move{each("", " --wide")}"
  with_tool(() => {
    expect run_on(level, command)
      == CommandResult { stdout: "##R#\n##R#\nRRGR\n##B#\n##B#\nswap row 3, column 2 right\n" }
  })
}

test "puts apply to every board, and may fill the whole level" with scenarios {
  options = put_options(model.puts_in(".OYBG/PRRGR/BY.PY/GBPY.").reversed()) + each("", " --wide")
  board = "#OYBG\nPRRGR\nBYOPY\nGBPY#\nswap row 2, column 4 right\n"
  with_tool(() => {
    write_file("level.txt", model.Level("RGBYPO", "#..../...../..O../....#").text())
    expect run_command("deal level.txt{options} -n 2 --seed 5 --show-move")
      == CommandResult { stdout: "{board}\n{board}" }
  })
}

test "a put may be repeated, and its color may be a digit" with scenarios {
  command = "deal - --put 1,12,2 --put 1,9,2 --put 1,10,4 --put 1,11,2 --put 1,9,2 --seed 9"
  with_tool(() => {
    expect run_on(model.Level("1234", "3#######...."), command)
      == CommandResult { stdout: "3#######2422\n" }
  })
}

test "a fixed tile stays fixed when its own color is put on it" with scenarios {
  command = "deal -{put_options(model.puts_in("RRGR"))} --seed 1 --attempts 1"
  with_tool(() => {
    expect run_on(model.Level("RGB", "RR.."), command) == CommandResult { stdout: "RRGR\n" }
    expect run_on(model.Level("RGB", "...R"), command).exit_code == 1
  })
}

test "prints the model's boards for generated puts" (sketch: Sketch, picks: [(u8, u8); 4])
    with scenarios {
  drawn = sketch.level()
  wanted = drawn.puts_from(picks)
  with_tool(
    () => for is_wide in [false, true] {
      for count in 1..=wanted.size { expect_model_deals(drawn, is_wide, wanted[..count]) }
    }
  )
}

test "--wide deals a closely scripted 9 by 9 within the default attempts" with scenarios {
  // With any color in each other cell, hardly one try in a million would have no line.
  pairs = "RR.GG.RR./RR.GG.RR./........."
  wanted = model.puts_in("{pairs}/GG.RR.GG./GG.RR.GG./........./{pairs}")
  with_tool(() => {
    dealt =
      run_on(model.open_level("RGBYPO", 9, 9), "deal - --wide -n 20 --seed 1{put_options(wanted)}")
    expect (dealt.exit_code, dealt.stderr) == (0, "")
    printed = dealt.stdout.trim().split_text("\n\n")
    expect printed.size == 20
    for text in printed {
      board = model.drawing(text.replace("\n", "/"))
      expect model.has_puts(board, wanted) and not model.has_line(board)
    }
  })
}

test "refuses a put that no board could have" with scenarios {
  (rows, options, message) = each(
    ("..../....", "--put 3,2,R", "3,2,R: that cell is outside the level"),
    ("..../....", "--put 1,2,r", "1,2,r: that isn't one of the level's colors"),
    (
      "..../....",
      "--put 2,4,R --put 1,1,B --put 2,4,G",
      "2,4,G: another --put gives that cell another color",
    ),
    (".#../....", "--put 1,2,R", "1,2,R: that cell is a hole"),
    ("GGG./....", "--put 1,2,R", "1,2,R: that cell has a fixed tile of another color"),
  )

  command = "deal - {options}{each("", " --seed 1", " --wide --seed 1")}"
  with_tool(() => {
    expect run_on(model.Level("RGB", rows), command) == refusal(2, "--put {message}")
  })
}

test "refuses a put that's malformed, or given to count or odds" with scenarios {
  command = each(
    "deal - --put 1,2,RG --seed 1",
    "deal - --put -1,2,R",
    "deal - --put",
    "odds - --put 1,2,R",
    "odds - --wide --put 1,2,R",
    "count - --put 1,2,R",
  )

  with_tool(() => {
    refused = run_on(model.Level("RGB", "..../...."), command)
    expect (refused.exit_code, refused.stdout) == (2, "")
    expect refused.stderr.contains("--put")
  })
}

// A seed repeats a run. The known results here show that a change has left the seeds alone.
import server/scenarios { CommandResult }
import /src/main { corridor, garden, meadow, run_on, with_tool }
import /src/model

test "a seed repeats a run, and one without a seed says which it took" with scenarios {
  command = each("deal - -n 2", "deal - -n 2 --wide", "odds - --wide --samples 50")
  with_tool(() => {
    first = run_on(garden, command)
    seed = first.stderr.trim().trim_prefix("quiet-boards: dealing with --seed ")
    expect run_on(garden, "{command} --seed {seed}") == CommandResult { stdout: first.stdout }
    expect run_on(garden, command).stdout != first.stdout
  })
}

test "a seed deals known boards of a level that's swept across" with scenarios {
  boards = """
    YGGY#BRYGRGYGRB#GBYB
    BBGRGGRGBRGBGBGYYGYR
    #BRBRRBG#GRGBBGRBRG#
    swap row 1, column 8 right

    BGBY#YBBGRBRRBY#BBGG
    GRGRRGGYGRYGRBYGYRGR
    #YGBRGGY#YBGGYRBGRB#
    swap row 1, column 2 right

    """
  with_tool(() => {
    expect run_on(corridor, "deal - -n 2 --seed 11 --show-move") == CommandResult { stdout: boards }
  })
}

test "a seed gives known wide boards and estimates where no color is ruled out" with scenarios {
  first = "#GBRR#\nGYRBYY\nYBB#YR\nGYRRGG\nswap row 3, column 1 right\n"
  second = "#RGBG#\nGBRBYG\nRBY#YY\nRYBRBY\nswap row 2, column 5 right\n"
  with_tool(() => {
    expect run_on(garden, "deal - --wide -n 2 --seed 1 --show-move")
      == CommandResult { stdout: "{first}\n{second}" }
    expect run_on(garden, "odds - --wide --seed 1").stdout.lines()[3]
      == "    #  ~25.7  ~21.3  ~25.4  ~26.2      #"
  })
}

test "a seed deals a known wide board where fixed tiles rule colors out" with scenarios {
  board = """
    ##YBGRP##
    #OOGRPGR#
    YRBOPBRPP
    PBYRYRYOY
    BRBG#GRYP
    BYYBYBBRR
    YOGRYPPGG
    #OOPOPPG#
    ##OBYYO##
    swap row 2, column 4 down

    """
  with_tool(() => {
    expect run_on(meadow, "deal - --wide --seed 2 --show-move") == CommandResult { stdout: board }
  })
}

test "a seed deals a known wide board with a put" with scenarios {
  with_tool(() => {
    expect run_on(model.Level("RGBY", "RR..../..G.G."), "deal - --wide --seed 1 --put 1,1,R")
      == CommandResult { stdout: "RRYBYY\nYBGBGY\n" }
  })
}

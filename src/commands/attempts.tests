// What a run prints when its attempts run out.
import server/scenarios
import /src/main { garden, refusal, run_on, strip, unfillable, with_tool }
import /src/model

test "when the attempts run out, it doesn't say that no playable board exists" with scenarios {
  with_tool(() => {
    expect run_on(strip, "deal - --seed 1") == refusal(
      1,
      "no playable board turned up in 1,000 attempts, with 0 of 1 dealt. More --attempts may still find one",
    )
  })
}

test "--wide runs out of attempts on a level with no filling, and claims no more" with scenarios {
  with_tool(() => {
    expect run_on(unfillable, "deal - --wide --seed 1 --attempts 50") == refusal(
      1,
      "no playable board turned up in 50 attempts, with 0 of 1 dealt. More --attempts may still find one",
    )
  })
}

test "the boards that were dealt before the attempts ran out stay printed" with scenarios {
  boards = """
    RRGR
    swap row 1, column 3 right

    BBRB
    swap row 1, column 3 right

    GRGG
    swap row 1, column 1 right

    """
  with_tool(() => {
    unlucky = run_on(model.Level("RGB", "...."), "deal - -n 50 --attempts 10 --seed 2 --show-move")
    expect (unlucky.exit_code, unlucky.stdout) == (1, boards)
    expect unlucky.stderr.contains("in 10 attempts, with 3 of 50 dealt")
  })
}

test "a run that gives up has printed the boards that a shorter run would" with scenarios {
  // Few of the first level's fillings have a move.
  (level, mode, boards, attempts) =
    each((model.Level("RGB", "...."), "", 50, 10), (garden, " --wide", 500, 12))
  with_tool(() => {
    unlucky = run_on(level, "deal -{mode} -n {boards} --attempts {attempts} --seed 1")
    expect unlucky.exit_code == 1 and unlucky.stdout != ""
    dealt = unlucky.stdout.split_text("\n\n").size
    expect unlucky.stderr.contains("in {attempts} attempts, with {dealt} of {boards} dealt")
    expect run_on(level, "deal -{mode} -n {dealt} --seed 1").stdout == unlucky.stdout
  })
}

test "when a sample's attempts run out, no estimate is printed" with scenarios {
  with_tool(() => {
    expect run_on(unfillable, "odds - --wide --seed 1 --attempts 50") == refusal(
      1,
      "no filling turned up in 50 attempts, with 0 of 10000 sampled. More --attempts may still find one",
    )

    unlucky = run_on(garden, "odds - --wide --seed 1 --attempts 12")
    expect (unlucky.exit_code, unlucky.stdout) == (1, "")
    expect not unlucky.stderr.contains("with 0 of")
  })
}

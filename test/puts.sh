#!/bin/sh
# Deals scripted openings on full-size levels in six colors, within the default attempts.
set -eu
. "$(dirname "$0")/helpers.sh"

# Puts each letter of the file script in its cell of an open square with this side, deals 100 boards
# with the options that follow, and checks that each has the script's letters and no line.
expect_opening() {
  side=$1
  shift
  open_square "$side" | write_level RGBYPO
  puts=$(awk '{
    for (column = 1; column <= length($0); column++) {
      letter = substr($0, column, 1)
      if (letter != ".") print "--put", NR "," column "," letter
    }
  }' script)
  "$PROGRAM" deal level -n 100 --seed 1 $puts "$@" > out

  # The script, joined like the boards, is a pattern that each has to match.
  test "$(joined_boards out | grep -cx "$(joined_boards script)")" = 100
  expect_no_line out "$side"
}

# A dozen tiles in three blocks.
square 9 'int(y / 3) == int(x / 3) && y % 3 < 2 && x % 3 < 2 ? "R" : "."' > script
expect_opening 9 --wide

# In a checkerboard of 41 and staircases of 54, nearly every open cell has two colors ruled out.
square 9 '(x + y) % 2 ? "." : y % 2 ? "G" : "R"' > script
expect_opening 9 --wide
square 9 '(x + y) % 3 ? substr("RGB", int((x + y) / 3) % 3 + 1, 1) : "."' > script
expect_opening 9 --wide

# Enough puts let a level be swept that's otherwise far too wide.
square 30 'y == 0 && x < 4 ? "." : substr("RGBYPO", (x + 2 * y) % 6 + 1, 1)' > script
expect_opening 30

#!/bin/sh
# Deals scripted openings on full-size levels in six colors, within the default attempts.
set -eu

# Puts each letter of the file script in its cell of an open square with this side, deals 100 boards
# with the options that follow, and checks that each has the script's letters and no line.
expect_opening() {
  side=$1
  shift
  echo 'colors RGBYPO' > level
  tr RGBYPO . < script >> level
  puts=$(awk '{
    for (column = 1; column <= length($0); column++) {
      letter = substr($0, column, 1)
      if (letter != ".") print "--put", NR "," column "," letter
    }
  }' script)
  "$PROGRAM" deal level -n 100 --seed 1 $puts "$@" > out

  # With a board on each line of a file, the script is a pattern that each has to match.
  awk -v RS= '{ gsub("\n", ""); print }' out > joined
  test "$(grep -cx "$(tr -d '\n' < script)" joined)" = 100
  test "$(grep -c '\(.\)\1\1' out)" = 0
  test "$(grep -c "\(.\).\{$((side - 1))\}\1.\{$((side - 1))\}\1" joined)" = 0
}

# Draws a square script from an awk expression for the letter in row y and column x.
draw() {
  awk -v side="$1" "BEGIN {
    for (y = 0; y < side; y++) {
      for (x = 0; x < side; x++) printf \"%s\", ($2)
      print \"\"
    }
  }" > script
}

# A dozen tiles in three blocks.
draw 9 'int(y / 3) == int(x / 3) && y % 3 < 2 && x % 3 < 2 ? "R" : "."'
expect_opening 9 --wide

# In a checkerboard of 41 and staircases of 54, nearly every open cell has two colors ruled out.
draw 9 '(x + y) % 2 ? "." : y % 2 ? "G" : "R"'
expect_opening 9 --wide
draw 9 '(x + y) % 3 ? substr("RGB", int((x + y) / 3) % 3 + 1, 1) : "."'
expect_opening 9 --wide

# Enough puts let a level be swept that's otherwise far too wide.
draw 30 'y == 0 && x < 4 ? "." : substr("RGBYPO", (x + 2 * y) % 6 + 1, 1)'
expect_opening 30

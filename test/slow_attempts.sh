#!/bin/sh
# Checks that deal says so, once, when its attempts will be slow, and then goes on as usual.
set -eu

notice='quiet-boards: each attempt at this level may be slow. Try --wide, which may be much quicker'

# Writes a square level, given its colors, its side, and an awk test for whether the cell in row y
# and column x is open. The others are holes.
draw() {
  echo "colors $1" > level
  awk -v side="$2" "BEGIN {
    for (y = 0; y < side; y++) {
      for (x = 0; x < side; x++) printf \"%s\", ($3) ? \".\" : \"#\"
      print \"\"
    }
  }" >> level
}

# Deals the level with the options that follow the exit code and how many notices to expect.
expect_deal() {
  expected="exit code $1, $2 notices"
  shift 2
  code=0
  "$PROGRAM" deal level --seed 1 "$@" > out 2> err || code=$?
  got="exit code $code, $(grep -cxF "$notice" err || true) notices"
  [ "$got" = "$expected" ] \
    || { echo "$*: expected $expected, but got $got, for"; cat level; exit 1; }
}

draw RGBYPO 9 'y % 8 == 0 || x % 8 == 0'
expect_deal 0 1 --show-move
test "$(cat err)" = "$notice"
diff - out <<'END'
GOPBYPGOB
Y#######P
G#######B
P#######P
B#######Y
R#######Y
P#######P
R#######Y
YBGGPRGRR
swap row 7, column 9 down
END
expect_deal 0 1 -n 2
expect_deal 0 0 --wide

# Put tiles leave these rows few ways to be filled.
expect_deal 0 0 $(for x in 2 4 6 8; do echo "--put 1,$x,R --put 9,$x,R"; done)

# These islands have no move, wherever the holes begin.
for offset in 0 2; do
  draw RGBY 14 "y % 3 != $offset && x % 3 != $offset"
  expect_deal 1 1 --attempts 2
  test "$(head -n 1 err)" = "$notice"
done

draw RGBY 7 1
expect_deal 0 0 -n 100

#!/bin/sh
# Checks that deal says so, once, when its attempts will be slow, and then goes on as usual.
set -eu
. "$(dirname "$0")/helpers.sh"

notice='quiet-boards: each attempt at this level may be slow. Try --wide, which may be much quicker'

# Deals the level with the options that follow the exit code and how many notices to expect.
expect_deal() {
  expected="exit code $1, $2 notices"
  shift 2
  code=0
  "$PROGRAM" deal level --seed 1 "$@" > out 2> err || code=$?
  got="exit code $code, $(grep -cxF "$notice" err || true) notices"
  [ "$got" = "$expected" ] \
    || { echo "$*: expected $expected, but got $got, for"; cat level; exit 1; }
}

square 9 'y % 8 == 0 || x % 8 == 0 ? "." : "#"' | write_level RGBYPO
expect_deal 0 1 --show-move
test "$(cat err)" = "$notice"
diff - out <<'END'
GOPBYPGOB
Y#######P
G#######B
P#######P
B#######Y
R#######Y
P#######P
R#######Y
YBGGPRGRR
swap row 7, column 9 down
END
expect_deal 0 1 -n 2
expect_deal 0 0 --wide

# Put tiles leave these rows few ways to be filled.
expect_deal 0 0 $(for x in 2 4 6 8; do echo "--put 1,$x,R --put 9,$x,R"; done)

# These islands have no move, wherever the holes begin.
for offset in 0 2; do
  square 14 "y % 3 != $offset && x % 3 != $offset ? \".\" : \"#\"" | write_level RGBY
  expect_deal 1 1 --attempts 2
  test "$(head -n 1 err)" = "$notice"
done

open_square 7 | write_level RGBY
expect_deal 0 0 -n 100

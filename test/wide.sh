#!/bin/sh
# Runs --wide on full-size levels, each of which has to take under 5 seconds and 100 MB.
set -eu
. "$(dirname "$0")/helpers.sh"

need_gnu_time

# Runs a command on an open square, given its colors and its side, and saves its output in out.
expect_quick() {
  open_square "$3" | write_level "$2"
  expect_level_quick "$@"
}

# The same, for the square in the file level. The time is the processor's, since other scripts run
# beside this one.
expect_level_quick() {
  /usr/bin/time -f '%U %S %M' -o used "$PROGRAM" $1 level --wide --seed 1 > out
  awk '{ exit !($1 + $2 < 5 && $3 * 1024 < 100e6) }' used \
    || { echo "$1, $3 by $3 in $2: used $(cat used) (user s, system s, KB)"; exit 1; }
}

expect_boards() {
  expect_quick 'deal -n 100' "$1" "$2"
  test "$(joined_boards out | sort -u | grep -cxE "[$1]{$(($2 * $2))}")" = 100
  expect_no_line out "$2"
}

for colors in RGBYP RGBYPO RGBYPOW RGBYPOWK; do expect_boards $colors 12; done
expect_boards RGBY 10

# No color is special, so each has a fifth of each of the 81 cells. Five standard deviations of a
# sample of 10,000 are two points.
expect_quick odds RGBYP 9
test "$(head -n 1 out)" = 'Estimated from a sample of 10000'
test "$(tr ' ' '\n' < out | grep -cxE '~(18|19|20|21)\.[0-9]')" = 405

# With any color in each open cell, hardly one try in a million would have no line.
for pairs in RR.GG.BB. GG.BB.RR. BB.RR.GG.; do
  printf '%s\n' $pairs $pairs .........
done | write_level RGBYPO
expect_level_quick 'deal -n 100' RGBYPO 9
test "$(grep -c . out)" = 900
expect_level_quick odds RGBYPO 9
test "$(head -n 1 out)" = 'Estimated from a sample of 10000'

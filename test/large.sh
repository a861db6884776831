#!/bin/sh
# Counts and deals an open 8 by 8 level in four colors, which is the widest open square that the
# default memory allows.
set -eu
. "$(dirname "$0")/helpers.sh"

open_square 8 | write_level RGBY

# A separate program, with 128-bit numbers, gave the same count.
count=1746318157739207960020334502970025928
test "$("$PROGRAM" count level)" = $count

"$PROGRAM" deal level --boards 200 --seed 1 > boards
test "$(joined_boards boards | sort -u | grep -cxE '[RGBY]{64}')" = 200
expect_no_line boards 8

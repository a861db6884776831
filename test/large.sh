#!/bin/sh
# Counts and deals an open 8 by 8 level in four colors, which is the widest open square that the
# default memory allows.
set -eu

echo 'colors RGBY' > level
for _ in 1 2 3 4 5 6 7 8; do echo '........' >> level; done

# A separate program, with 128-bit numbers, gave the same count.
count=1746318157739207960020334502970025928
test "$("$PROGRAM" count level)" = $count

# With a board on each line of a file, a cell is 8 characters from the one below it.
"$PROGRAM" deal level --boards 200 --seed 1 > boards
grep . boards | paste -d '\0' - - - - - - - - > joined
test "$(sort -u joined | grep -cxE '[RGBY]{64}')" = 200
test "$(grep -c '\(.\)\1\1' boards)" = 0
test "$(grep -c '\(.\).\{7\}\1.\{7\}\1' joined)" = 0

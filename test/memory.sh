#!/bin/sh
# Checks that a run stays within the least --memory that's accepted for it.
set -eu
. "$(dirname "$0")/helpers.sh"

need_gnu_time

# Runs a command on the level with a --memory, checks its exit code, and prints its peak in bytes.
peak_of() {
  code=0
  /usr/bin/time -f %M -o peak "$PROGRAM" $1 level --memory "$2" > /dev/null 2> err || code=$?
  [ "$code" = "$3" ] || { echo "$name, $1: exit code $code, not $3: $(cat err)" >&2; exit 1; }
  echo $(($(tail -n 1 peak) * 1024))
}

# The refused run shows what the program and the level take, which --memory doesn't cover.
expect_covered() {
  uncovered=$(peak_of "$1" 1 2)
  megabytes=$(sed -n 's/.*needs about \([0-9]*\) MB.*/\1/p' err)
  peak=$(peak_of "$1" "$megabytes" "$2")
  if [ $((peak - uncovered)) -gt $((megabytes * 1000000)) ]; then
    echo "$name, $1: used $((peak - uncovered)) bytes, with an estimate of $megabytes MB"
    exit 1
  fi
}

# Starts a case, given its name, its level's colors, how often to repeat the rows, and those rows.
start_case() {
  name=$1 colors=$2
  shift 2
  repeated_rows "$@" | write_level "$colors"
}

expect_all_covered() {
  for command in count odds 'deal --seed 1'; do expect_covered "$command" 0; done
}

start_case 'an open square in four colors' RGBY 7 .......
expect_all_covered

start_case 'an open square in three colors' RGB 8 ........
expect_all_covered

start_case 'an open square in five colors' RGBYP 5 .....
expect_all_covered

# With many colors and few columns, the links between states weigh about as much as the tables.
for colors in RGBYPO RGBYPOW RGBYPOWK; do
  start_case "a level of four columns in $colors" $colors 12 ....
  expect_all_covered
done

start_case 'a level of three columns in eight colors' RGBYPOWK 40 ...
expect_all_covered

start_case 'a long level with holes and fixed tiles' RGBY 10 ..... .R... ..... ...#. .....
expect_all_covered

# Counts of one digit, so the lists that a row is swept through outweigh the tables.
start_case 'a level that is nearly all fixed' RGB 4 .RRRRRRRRRRRRRRRRRR
repeated_rows 20 RRRRRRRRRRRRRRRRRRR >> level
expect_covered count 0

# The same with no line of fixed tiles, which odds would refuse without a sweep.
start_case 'a cross in a checkerboard' RGB 1 R.RGRGRGRG .......... R.RGRGRGRG
repeated_rows 3 G.GRGRGRGR R.RGRGRGRG >> level
echo G.GRGRGRGR >> level
expect_covered odds 0

# Few states, so the tallies of the odds weigh about as much as the tables.
start_case 'a long, thin level' RGB 1000 .#.# '#.#.'
expect_covered odds 0

# Nothing above the first row narrows it, so the dealer lists nearly a million ways to fill it.
start_case 'a wide row' RGB 1 .............
repeated_rows 12 .############ >> level
expect_all_covered

# Nearly all of the memory is in tables of a few hundred states, which the allocator rounds up most.
start_case 'a long level with small tables' RGBY 200 '##RR' .... '##..' '..##' '##..' ....
expect_covered odds 0
expect_covered 'deal --seed 1' 0

# Tables in 29 sizes from 25 to 4,000 states. These levels are long, and have nearly as many
# fillings as their open cells could give, so little slack elsewhere hides what a table takes.
repeated() { for _ in $(seq "$1"); do printf %s "$2"; done; }

for colors in RGB RGBY; do
  for lone in 0 1 2 3 4 5; do
    for pairs in 0 1 2 3; do
      # A lone cell has a mark for each color, and a pair of cells beside a fixed tile has one more.
      states=1
      for _ in $(seq $lone); do states=$((states * ${#colors})); done
      for _ in $(seq $pairs); do states=$((states * (${#colors} + 1))); done
      if [ $states -lt 25 ] || [ $states -gt 4000 ]; then continue; fi

      # This many repeats of the rows take about 50 MB.
      times=$(awk "BEGIN { print int(sqrt(2e7 / ($states + 16) / ($lone + $pairs))) }")
      even=$(repeated $lone '.#') odd=$(repeated $lone '#.')
      fixed=$(repeated $pairs 'R#') open=$(repeated $pairs '.#') holes=$(repeated $pairs '##')
      start_case "a long level in $colors with up to $states states" $colors "$times" \
        "$even$fixed" "$odd$open" "$even$open" "$odd$holes" "$even$open" "$odd$open"

      # With only lone cells there's no move, so the dealer gives up.
      expect_covered 'deal --seed 1 --attempts 1' $((pairs == 0))
    done
  done
done

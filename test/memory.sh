#!/bin/sh
# Checks that a run stays within the least --memory that's accepted for it.
set -eu

if ! /usr/bin/time -f %M -o peak true 2> /dev/null; then
  echo 'measuring the peak needs GNU time' > "$SKIP_FILE"
  exit 0
fi

# Runs a command on the level with a --memory, checks its exit code, and prints its peak in bytes.
peak_of() {
  code=0
  /usr/bin/time -f %M -o peak "$PROGRAM" $1 level --memory "$2" > /dev/null 2> err || code=$?
  [ "$code" = "$3" ] || { echo "$name, $1: exit code $code, not $3: $(cat err)" >&2; exit 1; }
  echo $(($(tail -n 1 peak) * 1024))
}

# The refused run shows what the program and the level take, which --memory doesn't cover.
expect_covered() {
  uncovered=$(peak_of "$1" 1 2)
  megabytes=$(sed -n 's/.*needs about \([0-9]*\) MB.*/\1/p' err)
  peak=$(peak_of "$1" "$megabytes" "$2")
  if [ $((peak - uncovered)) -gt $((megabytes * 1000000)) ]; then
    echo "$name, $1: used $((peak - uncovered)) bytes, with an estimate of $megabytes MB"
    exit 1
  fi
}

# Writes a level, given its name, its colors, how often to repeat the rows, and those rows.
draw() {
  name=$1 colors=$2 times=$3
  shift 3
  echo "colors $colors" > level
  for _ in $(seq "$times"); do printf '%s\n' "$@"; done >> level
}

expect_all_covered() {
  for command in count odds 'deal --seed 1'; do expect_covered "$command" 0; done
}

draw 'an open square in four colors' RGBY 7 .......
expect_all_covered

draw 'an open square in three colors' RGB 8 ........
expect_all_covered

draw 'an open square in five colors' RGBYP 5 .....
expect_all_covered

# With many colors and few columns, the links between states weigh about as much as the tables.
for colors in RGBYPO RGBYPOW RGBYPOWK; do
  draw "a level of four columns in $colors" $colors 12 ....
  expect_all_covered
done

draw 'a level of three columns in eight colors' RGBYPOWK 40 ...
expect_all_covered

draw 'a long level with holes and fixed tiles' RGBY 10 ..... .R... ..... ...#. .....
expect_all_covered

# Counts of one digit, so the lists that a row is swept through outweigh the tables.
draw 'a level that is nearly all fixed' RGB 4 .RRRRRRRRRRRRRRRRRR
for _ in $(seq 20); do echo RRRRRRRRRRRRRRRRRRR; done >> level
expect_covered count 0

# The same with no line of fixed tiles, which odds would refuse without a sweep.
draw 'a cross in a checkerboard' RGB 1 R.RGRGRGRG .......... R.RGRGRGRG
for _ in 1 2 3; do printf '%s\n' G.GRGRGRGR R.RGRGRGRG; done >> level
echo G.GRGRGRGR >> level
expect_covered odds 0

# Few states, so the tallies of the odds weigh about as much as the tables.
draw 'a long, thin level' RGB 1000 .#.# '#.#.'
expect_covered odds 0

# Nothing above the first row narrows it, so the dealer lists nearly a million ways to fill it.
draw 'a wide row' RGB 1 .............
for _ in $(seq 12); do echo .############; done >> level
expect_all_covered

# Nearly all of the memory is in tables of a few hundred states, which the allocator rounds up most.
draw 'a long level with small tables' RGBY 200 '##RR' .... '##..' '..##' '##..' ....
expect_covered odds 0
expect_covered 'deal --seed 1' 0

# Tables in 29 sizes from 25 to 4,000 states. These levels are long, and have nearly as many
# fillings as their open cells could give, so little slack elsewhere hides what a table takes.
repeated() { for _ in $(seq "$1"); do printf %s "$2"; done; }

for colors in RGB RGBY; do
  for lone in 0 1 2 3 4 5; do
    for pairs in 0 1 2 3; do
      # A lone cell has a mark for each color, and a pair of cells beside a fixed tile has one more.
      states=1
      for _ in $(seq $lone); do states=$((states * ${#colors})); done
      for _ in $(seq $pairs); do states=$((states * (${#colors} + 1))); done
      if [ $states -lt 25 ] || [ $states -gt 4000 ]; then continue; fi

      # This many repeats of the rows take about 50 MB.
      times=$(awk "BEGIN { print int(sqrt(2e7 / ($states + 16) / ($lone + $pairs))) }")
      even=$(repeated $lone '.#') odd=$(repeated $lone '#.')
      fixed=$(repeated $pairs 'R#') open=$(repeated $pairs '.#') holes=$(repeated $pairs '##')
      draw "a long level in $colors with up to $states states" $colors "$times" \
        "$even$fixed" "$odd$open" "$even$open" "$odd$holes" "$even$open" "$odd$open"

      # With only lone cells there's no move, so the dealer gives up.
      expect_covered 'deal --seed 1 --attempts 1' $((pairs == 0))
    done
  done
done

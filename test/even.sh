#!/bin/sh
# Deals a real-sized level many times, and compares each cell's colors with its exact odds. The
# count passes 64 bits, and too few fillings have no move for discarding them to shift the odds.
set -eu

cat > level <<'END'
colors RGBY
#.......#
..RR.....
....#..Y.
.G.....Y.
.G..B....
#.......#
END

boards=4000
"$PROGRAM" odds level --exact > odds

expect_even() {
  "$PROGRAM" deal level --boards $boards --seed 1 "$@" > dealt

  awk -v boards=$boards '
    FILENAME == "odds" && /no line/ { fillings = $NF; next }
    FILENAME == "odds" && /^Fillings/ { color = substr($NF, 1, 1); next }
    NF == 0 || FNR == 1 { row = 0 }
    NF > 0 { row++ }
    FILENAME == "odds" {
      for (column = 1; column <= NF; column++) {
        if ($column != "#") chance[color " in row " row ", column " column] = $column / fillings
      }
    }
    FILENAME == "dealt" {
      for (column = 1; column <= length($0); column++) {
        times[substr($0, column, 1) " in row " row ", column " column]++
      }
    }
    END {
      # Each has to be within five standard deviations.
      for (tile in chance) {
        compared++
        mean = boards * chance[tile]
        if ((times[tile] - mean) ^ 2 > 25 * mean * (1 - chance[tile])) {
          print tile " was dealt " times[tile] + 0 " times, and not about " mean
          failed = 1
        }
      }
      if (compared != 4 * 49 || fillings + 0 < 2 ^ 64) { print "the odds were misread"; failed = 1 }
      exit failed
    }
  ' odds dealt
}

expect_even
expect_even --wide

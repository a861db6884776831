#!/bin/sh
# Works out the odds of the level in large.sh. Together they could take over a minute.
set -eu
. "$(dirname "$0")/helpers.sh"

open_square 8 | write_level RGBY

# A separate program, with 128-bit numbers, gave the same count.
count=1746318157739207960020334502970025928

# No color is special, so each is in each of the 64 cells in exactly a quarter of the fillings.
quarter=436579539434801990005083625742506482
"$PROGRAM" odds level --exact > odds
test "$(head -n 1 odds)" = "Fillings with no line: $count"
test "$(tr ' ' '\n' < odds | grep -cx $quarter)" = 256

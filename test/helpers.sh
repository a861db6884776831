# What the scripts in this folder share. With no #! line, it isn't run as a test itself.

# Skips the script on a machine without GNU time.
need_gnu_time() {
  if ! /usr/bin/time -f %M -o /dev/null true 2> /dev/null; then
    echo 'measuring a run needs GNU time' > "$SKIP_FILE"
    exit 0
  fi
}

# Writes the file level, with these colors and the rows on standard input.
write_level() {
  { echo "colors $1"; cat; } > level
}

# Prints the rows that follow, this many times over.
repeated_rows() (
  times=$1
  shift
  for _ in $(seq "$times"); do printf '%s\n' "$@"; done
)

# Prints the rows of a square, given its side and an awk expression for the cell in row y and
# column x, which count from 0.
square() {
  awk -v side="$1" "BEGIN {
    for (y = 0; y < side; y++) {
      for (x = 0; x < side; x++) printf \"%s\", ($2)
      print \"\"
    }
  }"
}

open_square() { square "$1" '"."'; }

# Prints each board in a file of dealt boards as one line.
joined_boards() {
  awk -v RS= '{ gsub("\n", ""); print }' "$1"
}

# Checks that no board in the file has a line, given the boards' width. They can't have holes.
expect_no_line() {
  test "$(grep -c '\(.\)\1\1' "$1")" = 0

  # Once a board is joined, a cell is a width away from the one below it.
  test "$(joined_boards "$1" | grep -c "\(.\).\{$(($2 - 1))\}\1.\{$(($2 - 1))\}\1")" = 0
}

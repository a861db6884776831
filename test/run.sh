#!/bin/sh
# Tests the output and exit codes of the built program, $PROGRAM. It runs in an empty folder.
set -eu

# Runs a command, saves what it prints in the files out and err, and checks its exit code.
expect_exit() {
  expected_code=$1
  shift
  code=0
  "$@" > out 2> err || code=$?
  if [ "$code" != "$expected_code" ]; then
    echo "$*: expected exit code $expected_code, but got $code: $(cat err)"
    exit 1
  fi
}

expect_text() {
  grep -qF -- "$2" "$1" || { echo "expected '$2' in $1, but got: $(cat "$1")"; exit 1; }
}

printf 'colors RGB\n...\n' > in
printf '24\n' > expected
expect_exit 0 "$PROGRAM" count in
diff expected out

expect_exit 1 "$PROGRAM" deal in
expect_text err 'no playable board turned up in 1,000 attempts'

expect_exit 1 "$PROGRAM" deal in --wide
expect_text err 'no playable board turned up in 1,000,000 attempts'

if [ -w /dev/full ]; then
  printf 'colors RGB\n.....\n' > playable
  for command in 'count in' 'odds in' 'odds in --wide' 'deal playable' 'deal playable --wide' \
    --help -h help 'help deal' 'count --help' 'odds --help' 'deal --help'; do
    expect_exit 4 sh -c "\"\$PROGRAM\" $command > /dev/full"
    expect_text err 'the output is incomplete'
  done
fi

expect_exit 2 "$PROGRAM" count missing
expect_text err 'no such file or folder'

expect_exit 0 "$PROGRAM" --help
expect_text out usage

#!/bin/sh
# Tests the output and exit codes of the built program, $PROGRAM. It runs in an empty folder.
set -eu

# Runs a command, saves what it prints in the files out and err, and checks its exit code.
expect_exit() {
  expected_code=$1
  shift
  code=0
  "$@" > out 2> err || code=$?
  if [ "$code" != "$expected_code" ]; then
    echo "$*: expected exit code $expected_code, but got $code: $(cat err)"
    exit 1
  fi
}

expect_text() {
  grep -qF -- "$2" "$1" || { echo "expected '$2' in $1, but got: $(cat "$1")"; exit 1; }
}

expect_exit 0 "$PROGRAM" check '4^n + 15n - 1' --by 9
expect_text out 'f(n+3) = 6f(n+2) - 9f(n+1) + 4f(n)'

expect_exit 1 "$PROGRAM" check '4^n + 15n - 1' --by 18
expect_text out 'The smallest counterexample is n = 2.'

expect_exit 0 "$PROGRAM" largest 'n^5 - n'
expect_text out 'for every n >= 1 is 30.'

expect_exit 0 "$PROGRAM" solve '4^n + 15n + k' --by 9
expect_text out 'exactly k = 9j + 8,'

expect_exit 0 "$PROGRAM" check '7^n - 1' --by 6 --classroom
expect_text out '= 7f(n) + 6'

expect_exit 0 "$PROGRAM" check '2^n + 1' --by 3 --odd
expect_text out 'f(n+4) = 5f(n+2) - 4f(n)'

expect_exit 2 "$PROGRAM" check 'n!' --by 2
expect_text err 'factorial'

expect_exit 0 "$PROGRAM" --help
expect_text out usage

# An answer that can't be written is never passed off as given, whatever its verdict.
expect_lost() {
  code=0
  "$PROGRAM" "$@" >&- 2> err || code=$?
  [ "$code" = 101 ] || { echo "$*: its answer was lost, but it exited with $code"; exit 1; }
  expect_text err "couldn't write"
}

expect_lost check 2n --by 2
expect_lost check n --by 2
expect_lost largest 'n - n'
expect_lost solve '2^n + k' --by 3

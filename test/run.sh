#!/bin/sh
# Tests the output and exit codes of the built program, $PROGRAM. It runs in an empty folder.
set -eu
. "$(dirname "$0")/helpers.sh"

expect_exit 0 "$PROGRAM" check '4^n + 15n - 1' --by 9
expect_text out 'f(n+3) = 6f(n+2) - 9f(n+1) + 4f(n)'

expect_exit 1 "$PROGRAM" check '4^n + 15n - 1' --by 18
expect_text out 'The smallest counterexample is n = 2.'

expect_exit 0 "$PROGRAM" largest 'n^5 - n'
expect_text out 'for every n >= 1 is 30.'

expect_exit 0 "$PROGRAM" solve '4^n + 15n + k' --by 9
expect_text out 'exactly k = 9j + 8,'

expect_exit 0 "$PROGRAM" check '7^n - 1' --by 6 --classroom
expect_text out '= 7f(n) + 6'

expect_exit 0 "$PROGRAM" check '2^n + 1' --by 3 --odd
expect_text out 'f(n+4) = 5f(n+2) - 4f(n)'

expect_exit 2 "$PROGRAM" check 'n!' --by 2
expect_text err 'factorial'

expect_exit 0 "$PROGRAM" --help
expect_text out usage

# An answer that can't be written is never passed off as given, whatever its verdict.
with_output_closed() { "$@" >&-; }

expect_lost() {
  expect_exit 101 with_output_closed "$PROGRAM" "$@"
  expect_text err "couldn't write"
}

expect_lost check 2n --by 2
expect_lost check n --by 2
expect_lost largest 'n - n'
expect_lost solve '2^n + k' --by 3

#!/bin/sh
# Runs the built program, $PROGRAM, on questions far larger than any exercise.
set -eu
. "$(dirname "$0")/helpers.sh"

# 1729 is a Carmichael number, and its proof needs 1,730 starting cases.
"$PROGRAM" check 'n^1729 - n' --by 1729 > out
test "$(grep -c '^    f([0-9]*) = .* = 1729 \* ' out)" = 1730

"$PROGRAM" solve 'n^561 + kn' --by 561 > out
grep -qF 'exactly k = 561j + 560,' out

# The values have about 78,000 digits.
"$PROGRAM" largest '6^n - 1' --from 100000 > out
grep -qF 'for every n >= 100000 is 5.' out

# This is about the longest argument that Linux allows, and it parses to a tree 65,000 levels deep.
long_sum=$(yes n | head -n 65000 | paste -s -d +)
"$PROGRAM" largest "$long_sum" > out
grep -qF 'for every n >= 1 is 65000.' out

# A left-out * makes the tree twice as deep.
long_product=$(yes n | head -n 131000 | tr -d '\n')
"$PROGRAM" solve "k + 0$long_product" --by 3 > out
grep -qF 'exactly k = 3j,' out

# Pasted formulas of the same length: many short runs, one long run, and a mistake at the very end.
pasted_sum=$(yes '𝑛²' | head -n 18000 | paste -s -d +)
"$PROGRAM" largest "$pasted_sum" > out
grep -qF 'for every n >= 1 is 18000.' out

long_run=$(yes '⁰⁺' | head -n 21000 | tr -d '\n')
"$PROGRAM" check "2${long_run}ⁿ" --by 2 > out
grep -qF 'f(n) = 2^n' out

expect_exit 2 "$PROGRAM" solve "k + 2$long_run" --by 2
grep -qF 'column 42006 of the formula: the raised exponent is unfinished' err

expect_exit 2 "$PROGRAM" largest "$pasted_sum\\left"
grep -qF "column 54000 of the formula: a formula can't have '\\left'" err

expect_exit 2 "$PROGRAM" check n --by "$(yes 9 | head -n 131000 | tr -d '\n')"
grep -qF -- '--by can have up to 5,000 digits' err

# Classroom proofs: one of high degree, and one whose values are very long.
"$PROGRAM" check 'n^561 - n' --by 561 --classroom > out
test "$(grep -c '^Lemma ' out)" = 16
tail -n 1 out | grep -qF 'Hence 561 divides f(n) for every n >= 1.'

"$PROGRAM" largest '5^n + 2 * 3^(n-1) + 1' --from 100000 --classroom > out
grep -qF '= 8(5a - b)' out

"$PROGRAM" largest "$long_sum" --classroom > out
grep -qF '= 65000(a + 1)' out

# The largest of those again, over odd n or even n.
"$PROGRAM" check 'n^1729 - n' --by 1729 --odd > out
test "$(grep -c '^    f([0-9]*[13579]) = .* = 1729 \* ' out)" = 1730

"$PROGRAM" solve 'n^561 + kn' --by 561 --even > out
grep -qF 'exactly k = 561j + 560,' out

"$PROGRAM" largest '6^n - 1' --from 100000 --even > out
grep -qF 'for every even n >= 100000 is 35.' out

"$PROGRAM" largest "$long_sum" --even --classroom > out
grep -qF '= 130000(a + 1)' out

# These would need hundreds of lemmas, and the last would take minutes and gigabytes.
expect_usual_proof() {
  notice='A classroom proof would need more than 20 lemmas, so here is the usual proof.'
  "$PROGRAM" "$@" > usual
  timeout 60 "$PROGRAM" "$@" --classroom > out
  { head -n 2 usual; printf '%s\n\n' "$notice"; tail -n +3 usual; } | cmp - out
}

expect_usual_proof largest "$(seq 0 299 | sed 's/.*/(n+&)/' | tr -d '\n')"
expect_usual_proof largest "$(seq 0 2 598 | sed 's/.*/(n+&)/' | tr -d '\n')" --even
expect_usual_proof largest 'n^2017 - n'

# These fail by their second n, and their recurrences would take from many seconds to many minutes.
expect_no() {
  words=$1
  shift
  expect_exit 1 timeout 30 "$PROGRAM" "$@"
  grep -qF "$words" out
}

expect_no 'counterexample is n = 2.' check 'n^20000 - n' --by 7
expect_no 'counterexample is n = 1.' check '(n+1)^2027 - n^2027 - 1' --by 4
expect_no 'counterexample is n = 1.' check '(2^n+1)^2027 - 2^n - 1' --by 7 --odd --classroom
grep -q '^False: (2^n+1)^2027 - 2^n - 1 is not always divisible by 7 for odd n >= 1.$' out
expect_no 'which leaves no k' solve 'n^20000 - n + 7k' --by 7

# No machine has room for this recurrence. A false claim doesn't need it, but largest does, and its
# first request for memory fails.
expect_no 'counterexample is n = 1.' check 'n^(2^56)' --by 2

expect_exit 102 "$PROGRAM" largest 'n^(2^56)'
test ! -s out

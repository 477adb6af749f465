# Reviews

## 2027-01-09, at 5b4d3a3
No bug was found.

### What was tried
- About 268,000 drawn questions to the built program, judged by a brute force in Python. They mixed
  `check`, `largest`, `solve`, `--odd`, `--even`, `--classroom`, pasted signs, bases from -4 to 7,
  and ranges that start from -5 to 40. Every verdict, counterexample, divisor and set of constants
  agreed. Every displayed equation held at five values of n, and each recurrence had all its
  starting cases.
- About 190 odd formulas and options by hand: exponents next to other factors, raised runs, invisible
  characters, bytes that aren't UTF-8, a leading minus, `0^n`, and bases whose squares are equal.
- The limits: nesting of 499 and 500, formulas of 128 KB, exponents around 2^56, `--from` with 5,000
  and 5,001 digits, and output that's full, closed or cut off by `head`.
- Thirty large questions, for their time, such as `2222^(5555n) + 5555^(2222n)` and `n^2027 - n`.

### For the owner to decide
README.md or NOTES.md allows each of these, but a user could be hurt by it. The times are from a
busy machine with 4 cores.

1. **A classroom proof can take gigabytes, with no warning.** `largest "n^2017 - n" --classroom` had
   printed nothing after 3 minutes, and was stopped when it held 10 GB. Without the option it takes
   0.4 seconds. `n^1009 - n` holds 2 GB. Contests often put the year in an exponent. Should a proof
   that's far too long to read be refused, or come with a warning?
2. **A false claim waits for a proof that it never prints.** `check "n^20000 - n" --by 7` takes 2
   minutes, and `check "(n+1)^2027 - n^2027 - 1" --by 4` takes 31 seconds. Both fail by n = 2. Should
   an early counterexample come at once?
3. **`(-1)^n` is refused where its exponent is negative,** though it's still a whole number there.
   So `check "(-1)^n + 1" --by 2 --from -2` and `largest "(-1)^(n-2)"` get no answer. The reason is
   given, and adding 2 to the exponent gets round it.
4. **A misspelled option is blamed on the formula.** `check n --by 7 --clasroom` and
   `largest n --by 2` are refused with "too many arguments for FORMULA: expected 1", which doesn't
   name the option. No rule says what that reason should be.

The open question in NOTES.md, about `--odd --from 2`, does no harm as it stands, since the answer's
first line names the range that was used.

### What's called proved
Two slips were planted in a scratch copy, and `stet prove` still passed all 190 claims. The committed
code has neither, and README.md now lists both jobs as only tested.

- With `--odd` and `--even` swapped and 3 added to `--from` in `ClaimOptions.range` and
  `RangeOptions.range`, `check "4^n-1" --by 3 --odd` answered about "every even n >= 4". The claims
  on the commands get their range from those same two helpers.
- With a wrong quotient in `coefficient_of_plain_power`, that proof said "Multiplied out,
  f(n) = 2 * 4^n - 1". The coefficients that are printed are worked out after the proofs end.

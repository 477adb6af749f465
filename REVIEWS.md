# Reviews

## 2027-01-09, at 5b4d3a3
No bug was found.

### What was tried
- About 268,000 drawn questions to the built program, judged by a brute force in Python. They mixed
  `check`, `largest`, `solve`, `--odd`, `--even`, `--classroom`, pasted signs, bases from -4 to 7,
  and ranges that start from -5 to 40. Every verdict, counterexample, divisor and set of constants
  agreed. Every displayed equation held at five values of n, and each recurrence had all its
  starting cases.
- About 190 odd formulas and options by hand: exponents next to other factors, raised runs, invisible
  characters, bytes that aren't UTF-8, a leading minus, `0^n`, and bases whose squares are equal.
- The limits: nesting of 499 and 500, formulas of 128 KB, exponents around 2^56, `--from` with 5,000
  and 5,001 digits, and output that's full, closed or cut off by `head`.
- Thirty large questions, for their time, such as `2222^(5555n) + 5555^(2222n)` and `n^2027 - n`.

### For the owner to decide
README.md or NOTES.md allows each of these, but a user could be hurt by it. The times are from a
busy machine with 4 cores.

1. **A classroom proof can take gigabytes, with no warning.** `largest "n^2017 - n" --classroom` had
   printed nothing after 3 minutes, and was stopped when it held 10 GB. Without the option it takes
   0.4 seconds. `n^1009 - n` holds 2 GB. Contests often put the year in an exponent. Should a proof
   that's far too long to read be refused, or come with a warning?
2. **A false claim waits for a proof that it never prints.** `check "n^20000 - n" --by 7` takes 2
   minutes, and `check "(n+1)^2027 - n^2027 - 1" --by 4` takes 31 seconds. Both fail by n = 2. Should
   an early counterexample come at once?
3. **`(-1)^n` is refused where its exponent is negative,** though it's still a whole number there.
   So `check "(-1)^n + 1" --by 2 --from -2` and `largest "(-1)^(n-2)"` get no answer. The reason is
   given, and adding 2 to the exponent gets round it.
4. **A misspelled option is blamed on the formula.** `check n --by 7 --clasroom` and
   `largest n --by 2` are refused with "too many arguments for FORMULA: expected 1", which doesn't
   name the option. No rule says what that reason should be.

The open question in NOTES.md, about `--odd --from 2`, does no harm as it stands, since the answer's
first line names the range that was used.

### What's called proved
Two slips were planted in a scratch copy, and `stet prove` still passed all 190 claims. The committed
code has neither, and README.md now lists both jobs as only tested.

- With `--odd` and `--even` swapped and 3 added to `--from` in `ClaimOptions.range` and
  `RangeOptions.range`, `check "4^n-1" --by 3 --odd` answered about "every even n >= 4". The claims
  on the commands get their range from those same two helpers.
- With a wrong quotient in `coefficient_of_plain_power`, that proof said "Multiplied out,
  f(n) = 2 * 4^n - 1". The coefficients that are printed are worked out after the proofs end.

## 2027-01-09, at d9cbf7d
A second review, of what the one above didn't try. It found one small bug, and no wrong answer.

### Bug: a stray raised bracket is reported in the wrong place if a space follows it
- **Input:** `check "2ⁿ⁺¹⁾ + 3²ⁿ⁻¹" --by 7`, which is a pasted `2⁽ⁿ⁺¹⁾ + 3²ⁿ⁻¹` that lost its `⁽`.
- **Right answer:** "column 5 of the formula: this raised bracket closes no raised one". The bracket
  is the fifth character, and NOTES.md says that a mistake is reported with its column, counting the
  characters that were typed. Without the spaces, `2ⁿ⁺¹⁾+3²ⁿ⁻¹` does get column 5.
- **What it did:** It said "column 6", which is a space. Each further space moves the column on by
  one. With a line break and two spaces after the bracket, it says "line 2, column 2", though the
  bracket is on line 1. The reason and the exit code 2 are right.

### What was tried
- 20,000 drawn questions with large numbers, judged in Python, with every displayed equation checked
  at two values of n. Coefficients, bases, divisors and `--from` were next to 2^63, 2^64, 10^19 and
  the like, and some had thousands of digits. They mixed all three commands and every option.
- The same questions to the release build that README.md describes, and those without `--odd` or
  `--even` to the build from before that ticket (951537e). Output and exit codes were identical.
- 40,000 worksheet formulas with one or two signs added, lost or changed, each with and without drawn
  spaces and line breaks. Spacing changed no answer and no reason. It moved the place of a mistake in
  236, all with the refusal above. Each accepted one got the same proof with `^( )` for its raised runs.
- About 110 ways of giving the options, the help and control characters, such as `--by 010`,
  `--from -0`, `--odd=false`, `--`, and options before the formula.
- A 1.6 MB proof written to a terminal, a pipe that doesn't block, a reader that waits 35 seconds and
  a file that reaches its size limit. Also signals while it works and writes, other locales, and the
  longest formulas with a stack limit of 1 MB.
- About thirty large questions of other shapes, for their time: many bases, and a late `--from`.

### For the owner to decide
The four points above are still open. This one goes with the first, and README.md allows it too.

5. **Many different bases can take minutes, with no warning.**
   `check "(2^n+1)^2027 - 2^n - 1" --by 2027` had printed nothing when it was stopped after 400
   seconds. It's true by Fermat's little theorem, but its proof would be far too long to read. The sum
   `1^n + 2^n + … + 2026^n`, written out, takes 33 seconds with `largest --odd`, and was stopped after
   75 with `--classroom` too. A sum of 200 such powers takes 0.2 seconds with both options.

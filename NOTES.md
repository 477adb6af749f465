# Notes

## Open questions about the spec
- **What is "the stated range"?** It's taken to be every whole number from a first one upward, as
  in an induction exercise. The first one is 1 unless the teacher gives another. There's no last one.
- **Where may the constant stand?** It's taken to be one whole number, `k`, that is added to the
  formula or multiplies parts of it. `k^n`, `2^k` and `k*k` are refused.
- **May a polynomial have fractions, as in `n(n+1)/2`?** It's taken that it may not. The same claim
  can be made by multiplying both the formula and the divisor by the denominator.
- **How large a question has to be answered?** No limit is taken, so a huge one runs until it's
  stopped or memory runs out. The alternative is to refuse any whose proof would be too long to use.
- **How much pasted notation has to be read?** `n²`, an en dash, a no-break space, square brackets
  and `n^2 3^n` are refused, with their column. The alternative is to read each in its usual sense.

## Rules that must always hold
1. A claim that I'm told is true holds for every n in my range, however large.
2. A false claim gets its smallest counterexample in my range.
3. The recurrence in a proof is exact, and the proof shows every starting case that it needs.
4. The largest divisor divides every value, and no larger number does.
5. The constants that I'm given are all those that make my claim true, and no others.
6. The answer is about the formula that I typed. One that can't be handled is refused, with the reason.

## Other rules
- `0^0` is 1, so `0^n` is 1 at n = 0.
- `-2^n` is `-(2^n)`, `2^3^2` is `2^(3^2)`, and `2^n+1` is `(2^n) + 1`.
- `−`, `×`, `·` and braces are read as `-`, `*` and brackets, so that pasted formulas work.
- A number with no operator before it has to be the base of a power, and can't follow a digit. So
  `n2^n` is accepted, and `n2` and `1 000` are refused.
- An exponent that starts with a number, after any minus signs, needs a `*` before the next factor,
  so `3^2n`, `3^-2n` and `3^2(n+1)` are refused. It may be left out if the base has n and that
  factor doesn't start with n, so `n^2(n+1)` is a product, and `n^2n` is refused.
- A remainder is never negative.
- `solve` leads with the smallest constant that isn't negative. `check` and `largest` refuse a
  formula that has k, and `solve` refuses one that doesn't.
- Each part of a formula has to be acceptable by itself, so `n^n - n^n` is refused.
- Brackets, signs and powers can nest up to 499 deep, which keeps the parser within its stack.
- An exponent at the first n, the number that multiplies n in it, or a degree is refused above 2^56,
  even if the base is 0, 1 or -1. Below that, a question that needs more memory than there is ends
  with exit code 102, unless the system kills it first.
- `--by` and `--from` take up to 5,000 digits, as the library's reader of big numbers does.
- If an option is given twice, the last one counts.
- A mistake in a formula is reported with its column, and with its line if that isn't the first.
- If the reader of the output stops early, as `head` does, the command ends quietly with 141.

# Notes

## Open questions about the spec
- **What is "the stated range"?** It's taken to be every whole number from a first one upward, as
  in an induction exercise. The first one is 1 unless the teacher gives another. There's no last one.
- **Where may the constant stand?** It's taken to be one whole number, `k`, that is added to the
  formula or multiplies parts of it. `k^n`, `2^k` and `k*k` are refused.
- **May a polynomial have fractions, as in `n(n+1)/2`?** It's taken that it may not. The same claim
  can be made by multiplying both the formula and the divisor by the denominator.

## Rules that must always hold
1. A claim that I'm told is true holds for every n in my range, however large.
2. A false claim gets its smallest counterexample in my range.
3. The recurrence in a proof is exact, and the proof shows every starting case that it needs.
4. The largest divisor divides every value, and no larger number does.
5. The constants that I'm given are all those that make my claim true, and no others.
6. The answer is about the formula that I typed. One that can't be handled is refused, with the reason.

# Always Divisible or Not

`divisible` settles claims such as "4^n + 15n - 1 is always a multiple of 9", for teachers who set
induction exercises. It constructs an integer recurrence that the formula obeys, so that a few
starting values decide every case, and prints the proof or the smallest counterexample.

Build it with `stet release -o out/divisible`.

    out/divisible check "4^n + 15n - 1" --by 9     # true, with the proof below
    out/divisible check "4^n + 15n - 1" --by 18    # false, first at n = 2
    out/divisible check "2^n" --by 8 --from 3      # true for n >= 3
    out/divisible largest "n^5 - n"                # 30
    out/divisible solve "4^n + 15n + k" --by 9     # k = 9j + 8, such as 8 or -1

```text
True: 4^n + 15n - 1 is divisible by 9 for every n >= 1.

Proof, by induction on n. Let f(n) = 4^n + 15n - 1. Multiplied out,
    f(n) = 4^n + 15n - 1

Recurrence. A term n^d * b^n obeys any recurrence whose characteristic
polynomial has the factor (x - b)^(d+1), and a term with no power has b = 1.
So every term of f obeys the one whose polynomial is
    (x - 4)(x - 1)^2 = x^3 - 6x^2 + 9x - 4
That is, for every n >= 1,
    f(n+3) = 6f(n+2) - 9f(n+1) + 4f(n)

Starting cases.
    f(1) = 18 = 9 * 2
    f(2) = 45 = 9 * 5
    f(3) = 108 = 9 * 12

Step. Suppose that f(n), f(n+1) and f(n+2) are multiples of 9.
By the recurrence, f(n+3) is a sum of whole multiples of them, so it is
a multiple of 9 too. Hence 9 divides f(n) for every n >= 1.
```

The range is every n from 1 upward, or from the number after `--from`, which may be 0 or negative.

The exit code is 0 if the claim is true or the number was found. It's 1 if the claim is false, no
constant works, or there's no largest divisor because every value is 0. It's 2 if the question is
refused, and 101 if the answer couldn't be written, as on a full disk.

## Odd n or even n
Add `--odd` or `--even` to `check`, `largest` or `solve` to ask about those n only. The two together
are refused.

    out/divisible check "n^2 - 1" --by 8 --odd     # true for n = 1, 3, 5 and so on
    out/divisible largest "2^n - 1" --even         # 3
    out/divisible solve "3^n + k" --by 4 --odd     # k = 4j + 1
    out/divisible check "2^n + 1" --by 3 --odd     # true, with the proof below

```text
True: 2^n + 1 is divisible by 3 for every odd n >= 1.

Proof, by induction on n. Let f(n) = 2^n + 1. Multiplied out,
    f(n) = 2^n + 1

Recurrence, in steps of 2. A term n^d * b^n obeys any recurrence whose
characteristic polynomial has the factor (x - b^2)^(d+1), and a term with no
power has b = 1. So every term of f obeys the one whose polynomial is
    (x - 4)(x - 1) = x^2 - 5x + 4
That is, for every odd n >= 1,
    f(n+4) = 5f(n+2) - 4f(n)

Starting cases.
    f(1) = 3 = 3 * 1
    f(3) = 9 = 3 * 3

Step. Suppose that f(n) and f(n+2) are multiples of 3.
By the recurrence, f(n+4) is a sum of whole multiples of them, so it is
a multiple of 3 too. Hence 3 divides f(n) for every odd n >= 1.
```

The first n is 1 for `--odd` and 2 for `--even`, unless `--from` sets it. If `--from` gives a number
of the other kind, the range starts at the next one, so `--odd --from 0` is about every odd n >= 1.

## Classroom proofs
Add `--classroom` to `check` or `largest` to get the proof that a pupil would write, by induction
from one base case.

    out/divisible check "7^n - 1" --by 6 --classroom

```text
True: 7^n - 1 is divisible by 6 for every n >= 1.

Proof, by induction on n. Let f(n) = 7^n - 1. Multiplied out,
    f(n) = 7^n - 1

Base case.
    f(1) = 6 = 6 * 1

Step. Suppose that f(n) = 6a, for a whole number a. Then
    f(n+1) = 7 * 7^n - 1
           = 7f(n) + 6
           = 6(7a + 1)
So 6 divides f(n+1) too. Hence 6 divides f(n) for every n >= 1.
```

The step writes f(n+1) as a multiple of f(n), and a rest. If the divisor doesn't divide each of the
rest's coefficients, a lemma is proved first in the same way, and it may need a lemma of its own.
`largest "n^5 - n" --classroom` has two, and ends with just enough values to show that no larger
number works. NOTES.md has the rules that choose the multiple and the lemmas. With `--odd` or
`--even`, the step and its lemmas go from n to n+2.

A false claim, a formula whose terms all cancel and "No largest" are answered as they are without
the option. `solve` refuses it: put a number in place of k, and use `check`.

A classroom proof has 20 lemmas at most. A claim that needs more, such as `largest "n^2017 - n"`, gets
the answer that it would without the option, with this after its first line:

    A classroom proof would need more than 20 lemmas, so here is the usual proof.

Within that limit, a classroom proof can still be far longer than the usual one.
`check "n^1729 - n" --by 1729` has 18 lemmas, and prints 113 MB in a few seconds.

## Formulas
Put the formula in quotes. It can have whole numbers, `n`, brackets, `+`, `-`, `*` and `^`, and a
`*` can be left out as in a textbook: `(2n+7)3^n + 9`, `11^(n+1) + 12^(2n-1)`, `2^n - (-1)^n`.

- An exponent is a number, or is linear in n. It can't be negative anywhere in the range.
- `3^2n` is refused as unclear. Write `3^(2n)`.
- For `solve`, write the unknown constant as `k`. It can be added, or multiply any part, as in
  `5^n - kn - 1`. It can't be multiplied by itself or be part of a power.
- There's no division. To ask whether `n(n+1)/2` is divisible by 3, ask about `n(n+1)` and 6.

A formula can be pasted from a worksheet, a web page or LaTeX: `n³ – n`, `2ⁿ⁺¹ + 3²ⁿ⁻¹`,
`3\cdot 5^{2n+1}`, `[4ⁿ + 15𝑛 − 1]`, `n^2 3^n`. The answer quotes it as you typed it. A raised
exponent ends where the raised characters do, so `3²ⁿ` is `3^(2n)` and `3²n` is `9n`. NOTES.md lists
the signs that are read. Any other character is refused with its column, and if it's outside ASCII,
with its code, such as `U+200B`, since it may be invisible. Of LaTeX's commands only `\cdot` and
`\times` are read, so one such as `\left` or `\,` is refused, and the reason quotes it.

Arithmetic is exact, at any size that fits in memory, and there's no limit on the work.
`n^1729 - n` takes under a second, and `(n+1)^1729 - n^1729 - 1`, which has far more terms, about
20. A false claim, or "No k", waits only for the formula to be multiplied out, and for its values up
to the one that fails. A formula such as `9^9^9` or `n^100000000` can run until you stop it or memory
runs out.

## What's proved
The proofs start once the formula and the options have been read, and end at the numbers that are
handed over to be worded. Reading and wording are only tested, as the last list below says.

These are proved for every formula that the command answers and every n in the range, however large,
with or without `--odd` or `--even`:
- A claim is called true exactly when the divisor divides every value.
- A counterexample is in the range and isn't divisible, and every value before it in the range is.
- Finding that a claim is false, or that no k works, builds no recurrence, and works out no value
  after the one that shows it.
- The multiplied-out form equals the formula. The recurrence is exact, and comes with the right
  value for each starting case that it needs. Its polynomial has the factors that each term needs.
- The largest divisor divides every value, and no larger number does. There's none exactly when
  every value is 0.
- The constants that `solve` finds are exactly those that make the claim true. Each starting value
  rules out just the constants that fail there, and if no k works, one of them rules out the last.
- No exponent is negative in the range, and `check` and `largest` answer only where k makes no
  difference.

And these are proved of `--classroom`:
- Every true claim gets a whole proof: a classroom one with 20 lemmas at most, or else the usual one.
  It's about the same formula, range and divisor as the claim. That it's the classroom one whenever
  20 lemmas will do is only tested.
- In a classroom proof and each lemma, the base case is a true multiple, and each line of the step is
  true for every n in the range, with a whole number in the bracket. Together they show the claim.
- The values that `largest` lists are the first ones, and their greatest common divisor is the answer.
- All that's proved above of verdicts, counterexamples and largest divisors holds with the option too.

And these are proved of the command:
- The answer is about the formula, the range and the divisor that were read.
- A range of odd n or even n has exactly those numbers, from its lower limit on. That `--odd`,
  `--even` and `--from` pick the right range is only tested.
- It prints the answer and nothing else. It exits with 0 or 1, as described above, only once the
  answer has been written, and with 101 if writing it failed. If it refuses the question, it prints
  nothing on standard output and exits with 2.
- Working out the answer comes to an end, though that may take any time, or use up the memory.
- No index or arithmetic in the command's own code goes out of range, and each starting case that
  `solve` writes as a multiple of the divisor divides exactly.

One part of reading a formula is proved too. It's the first step, which puts plain signs in place of
pasted dashes, dots, spaces and italic letters:
- It turns each character into exactly one, and leaves ASCII as it is.
- Typing those plain signs yourself gives the same formula, or a refusal in both cases.

The proofs don't rule out running out of memory or stack, or a crash inside a library, and they'd
still hold if a valid formula were refused. These are only tested:
- **Reading the formula and the options.** That includes which plain sign each pasted one stands
  for, raised exponents, square brackets, `\cdot` and `\times`. The parser is compared with a second
  reader, on every text of up to six of the plain symbols, on every mix of up to five raised and
  plain ones, and on drawn formulas with few brackets, left-out and pasted signs, and any spacing.
- **Wording the answer.** That includes saying "odd" or "even", the n that each listed value is
  labeled with, and the arithmetic that tidies a printed term, such as `4 * 4^(n - 1)` into `4^n`.
  The tests read answers back, and check the verdict and every displayed line against values that
  they work out from the typed formula.
- **Choosing and laying out a classroom proof.** That includes which base is the multiplier, a lemma's
  factor and its sign, printing each lemma before it's used, and listing no more values than are
  needed. Answers are compared word for word with a slow model of the rules, and read back as above.
- **Accepting the formulas described above,** and giving the right reason and place for a refusal.
  That includes naming an unknown option, and quoting a LaTeX command.
- **Having enough stack,** for formulas of up to 128 KB, which is the longest argument that Linux
  usually allows. One of twice that length can run out.

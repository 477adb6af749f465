# Always Divisible or Not

`divisible` is a command for teachers who set induction exercises. You give it a claim such as
"4^n + 15n - 1 is always a multiple of 9", and it prints either a proof or the smallest
counterexample. It can also find the largest number that always divides a formula, and the constants
that make a claim true.

## Check a claim
Build the command once. Then give `check` a formula in quotes, and the divisor after `--by`.

    stet release -o out/divisible
    out/divisible check "4^n + 15n - 1" --by 9

```text
True: 4^n + 15n - 1 is divisible by 9 for every n >= 1.

Proof, by induction on n. Let f(n) = 4^n + 15n - 1. Multiplied out,
    f(n) = 4^n + 15n - 1

Recurrence. A term n^d * b^n obeys any recurrence whose characteristic
polynomial has the factor (x - b)^(d+1), and a term with no power has b = 1.
So every term of f obeys the one whose polynomial is
    (x - 4)(x - 1)^2 = x^3 - 6x^2 + 9x - 4
That is, for every n >= 1,
    f(n+3) = 6f(n+2) - 9f(n+1) + 4f(n)

Starting cases.
    f(1) = 18 = 9 * 2
    f(2) = 45 = 9 * 5
    f(3) = 108 = 9 * 12

Step. Suppose that f(n), f(n+1) and f(n+2) are multiples of 9.
By the recurrence, f(n+3) is a sum of whole multiples of them, so it is
a multiple of 9 too. Hence 9 divides f(n) for every n >= 1.
```

This is the usual proof. Its recurrence is an equation that gives each value from the few before it,
so those first few values settle every case.

A false claim gets the first n at which it fails.

    out/divisible check "4^n + 15n - 1" --by 18

```text
False: 4^n + 15n - 1 is not always divisible by 18 for n >= 1.

The smallest counterexample is n = 2. With f(n) = 4^n + 15n - 1,
    f(2) = 45 = 18 * 2 + 9

It holds for each n before that:
    f(1) = 18 = 18 * 1
```

## Find a divisor or a constant
`largest` finds the largest number that divides every value. Here it answers 30, with a proof.

    out/divisible largest "n^5 - n"

`solve` finds every whole number k that makes a claim true. Here it answers k = 9j + 8, for any whole
number j, so 8 and -1 both work.

    out/divisible solve "4^n + 15n + k" --by 9

## Choose the range of n
A question is about every whole number n from 1 upward, with no last one. `--from` gives another
first n, which may be 0 or negative. `--odd` or `--even` asks about those n only, and the two
together are refused. All three commands take these options.

    out/divisible check "2^n" --by 8 --from 3      # true for n = 3, 4, 5 and so on
    out/divisible check "n^2 - 1" --by 8 --odd     # true for n = 1, 3, 5 and so on
    out/divisible largest "2^n - 1" --even         # 3, for n = 2, 4, 6 and so on

If `--from` gives a number of the other kind, the range starts at the next one. So `--odd --from 0`
is about every odd n >= 1, and the answer says so.

## Get a classroom proof
Add `--classroom` to `check` or `largest` to get the proof that a pupil would write, by induction
from one base case at the first n.

    out/divisible check "7^n - 1" --by 6 --classroom

```text
True: 7^n - 1 is divisible by 6 for every n >= 1.

Proof, by induction on n. Let f(n) = 7^n - 1. Multiplied out,
    f(n) = 7^n - 1

Base case.
    f(1) = 6 = 6 * 1

Step. Suppose that f(n) = 6a, for a whole number a. Then
    f(n+1) = 7 * 7^n - 1
           = 7f(n) + 6
           = 6(7a + 1)
So 6 divides f(n+1) too. Hence 6 divides f(n) for every n >= 1.
```

The step writes f(n+1) as a multiple of f(n), and a rest. If the divisor doesn't divide each of the
rest's coefficients, a lemma is proved first in the same way, and it may need a lemma of its own.
NOTES.md has the rules that choose the multiple and the lemmas.

A classroom proof has 20 lemmas at most. A claim that needs more, such as `largest "n^2017 - n"`, gets
the usual answer, with a paragraph after its first line that says why.

The option leaves the answer's first line as it is. It makes no difference at all to a false claim,
a formula whose terms all cancel, "No largest" or a refusal. `solve` refuses the option, and tells
you to put a number in place of k and use `check`.

## Write a formula
A formula can have whole numbers, `n`, brackets, `+`, `-`, `*` and `^`. You can leave out a `*` as a
textbook does, so `(2n+7)3^n + 9`, `11^(n+1) + 12^(2n-1)` and `2^n - (-1)^n` are all formulas.

- An exponent is a number, or is linear in n. It can't be negative anywhere in the range.
- `3^2n` is refused as unclear, so write `3^(2n)`.
- There's no division. To ask whether `n(n+1)/2` is divisible by 3, ask about `n(n+1)` and 6.
- For `solve`, the unknown `k` can be added, or multiply any part, as in `5^n - kn - 1`. It can't be
  multiplied by itself or be part of a power.

You can also paste a formula from a worksheet, a web page or LaTeX, such as `n³ – n`,
`2ⁿ⁺¹ + 3²ⁿ⁻¹` or `3\cdot 5^{2n+1}`. A raised exponent ends where the raised characters do, so `3²ⁿ`
is `3^(2n)` and `3²n` is `9n`. NOTES.md lists the signs that are read.

Any other character is refused with its column. One that's outside ASCII may be invisible, so the
reason gives its code, such as `U+200B`. Of LaTeX's commands, only `\cdot` and `\times` are read.

## Exit codes
| Code | Meaning |
|-|-|
| 0 | The claim is true, or the number was found. |
| 1 | The claim is false, no k works, or there's no largest divisor because every value is 0. |
| 2 | The question was refused, and the reason is on standard error. |
| 101 | The answer couldn't be written, as on a full disk. |

## Large questions
Arithmetic is exact at any size that fits in memory, and there's no limit on the work. A formula such
as `9^9^9` or `n^100000000` can run until you stop it or memory runs out.

- Checking `n^1729 - n` takes under a second. `(n+1)^1729 - n^1729 - 1` has far more terms, and takes
  about 20 seconds. A formula with thousands of different bases can take many minutes.
- A false claim, or "No k", waits only for the formula to be multiplied out, and for its values up to
  the one that fails.
- A classroom proof can be far longer than the usual one. That of `check "n^1729 - n" --by 1729` has
  18 lemmas, and prints 113 MB in a few seconds.

## What's proved
The program is written in Stet, whose compiler proves claims about the code. In short, the
mathematics is proved, while reading your question and wording the answer are only tested. The proofs
start from the formula and the options as they were read, and end at the numbers that are handed over
to be worded. They cover every question that's answered, and every n in its range, however large.

**The answer is right.** A claim is called true exactly when the divisor divides every value, and a
counterexample is the smallest in the range. The largest divisor divides every value, no larger
number does, and there's none exactly when every value is 0. The constants from `solve` are exactly
those that work. None of this depends on `--classroom`.

**The usual proof is right.** The multiplied-out form equals the formula, and no exponent is negative
in the range. The recurrence is exact, and comes with the right value for each starting case that it
needs. In `solve`, each starting value rules out just the constants that fail there.

**A classroom proof is right.** In the proof and each lemma, the base case is a true multiple and each
line of the step is true, and together they show the claim. The values that `largest` lists are the
first ones, and their greatest common divisor is the answer. Every true claim gets a whole proof,
which is either a classroom one of 20 lemmas at most or the usual one.

**The command prints the answer and nothing else.** It exits with 0 or 1 only once the answer has
been written, and with 101 if writing it failed. If it refuses a question whose options it has read,
it prints nothing on standard output and exits with 2.

**The work comes to an end,** though that may take any time. A false claim, or "No k", builds no
recurrence, and works out no value after the one that shows it. No index or arithmetic in the
command's own code goes out of range.

**A pasted sign is read as its plain one.** Typing the plain signs in place of pasted dashes, dots,
spaces and italic letters gives the same formula, or a refusal in both cases. Which plain sign each
one stands for is only tested.

## What's only tested
The proofs don't rule out running out of memory or stack, or a crash inside a library. They would
also still hold if a valid formula were refused. Tests cover these jobs:

- **Reading the formula and the options** is tested, including that `--from`, `--odd` and `--even`
  pick the right range. The parser is compared with a second reader, on every short text of the main
  symbols and on random formulas.
- **Wording the answer** is tested, including the n that labels each value, and the arithmetic that
  tidies `4 * 4^(n - 1)` into `4^n`. The tests read answers back, and check each displayed line.
- **Choosing and laying out a classroom proof** is tested, including that you get one whenever 20
  lemmas will do, and that each lemma comes before its use. Answers are compared word for word with a
  slow model of the rules.
- **Refusing just the right questions** is tested, along with each refusal's reason and place.
- **Having enough stack** is tested for formulas of up to 128 KB, which is the longest argument that
  Linux usually allows. One of twice that length can run out.

To check all of this yourself, run `stet prove --thorough` and `stet test --thorough --scripts`.

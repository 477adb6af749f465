# Notes

## Rules that must always hold
1. A claim that I'm told is true holds for every n in my range, however large.
2. A false claim gets its smallest counterexample in my range.
3. The recurrence in a proof is exact, and the proof shows every starting case that it needs.
4. The largest divisor divides every value, and no larger number does.
5. The constants that I'm given are all those that make my claim true, and no others.
6. The answer is about the formula that I typed. One that can't be handled is refused, with the reason.
7. A pasted formula gets the same verdict, numbers and proof as the same formula typed in plain signs.
8. A character is never dropped or guessed at. It's read as these rules say, or the formula is refused
   with the place and the reason.
9. Every line of a classroom proof is true for every n in my range, each bracket is a whole number
   there, and each lemma is proved before it's used.
10. With `--classroom`, every true claim gets a whole proof, and the option never changes a verdict,
    a counterexample, a largest divisor or an exit code.
11. When I give `--odd` or `--even`, the answer's first line says whether it's about odd n or even n,
    and my range has only those.

## Other rules
These are the rules that neither SPEC.md nor README.md gives.

### Signs
- The minus sign U+2212, the en dash U+2013 and the hyphens U+2010 and U+2011 are `-`.
- `×`, `·`, `⋅` (U+22C5), `\cdot` and `\times` are `*`. No space is needed after the last two, so
  `\cdotn` is `*n`, and after a factor `\cdots` is refused at the `s`.
- The no-break spaces U+00A0 and U+202F and the thin space U+2009 are spaces, in every rule.
- The italic `𝑛` (U+1D45B) and `𝑘` (U+1D458) are n and k.
- Brackets can be round, square or curly. Each is closed only by its own kind.
- A run of the raised characters `⁰¹²³⁴⁵⁶⁷⁸⁹ⁿ⁺⁻⁽⁾`, with any spaces between them, is read as if it
  were written inside `^( )`, so `2^3²` is `2^(3^2)`. It's refused if it has no base, if it isn't a
  whole exponent by itself, as in `2ⁿ⁺` and `2⁽ⁿ)`, or if `^` comes next, with or without a space.

### Formulas
- `-2^n` is `-(2^n)`, `2^3^2` is `2^(3^2)`, and `2^n+1` is `(2^n) + 1`.
- `0^0` is 1, so `0^n` is 1 at n = 0.
- A number with no operator before it has to be the base of a power. So `n2^n` is accepted, and `n2`
  and `1 000` are refused. It can follow another number only if that's an exponent whose base has n.
  So `n^2 3^n` is a product, and `2 3^n` and `2^2 3^n` are refused.
- An exponent after `^` that starts with a number, after any minus signs, needs a `*` before the next
  factor, so `3^-2n` and `3^2(n+1)` are refused. It may be left out if the base has n and that factor
  doesn't start with n, so `n^2(n+1)` is a product, and `n^2n` is refused.
- Each part of a formula has to be acceptable by itself, so `n^n - n^n` is refused.
- `check` and `largest` refuse a formula that has k, and `solve` refuses one that doesn't.
- Brackets, signs and powers can nest up to 499 deep, which keeps the parser within its stack.
- The limits on an exponent hold even if the base is 0, 1 or -1. It's refused if it's negative, or if
  its value at the first n or the number that multiplies n in it is above 2^56. So is a degree above
  2^56.

### Options
- `--by` and `--from` take up to 5,000 digits, as the library's reader of big numbers does. A longer
  number is refused with the option's name and that limit.
- If an option is given twice, the last one counts.
- An argument is an option if it starts with two dashes and a run of letters that aren't all n or k.
  So `-n` and `--n^3+n` are formulas. If the command doesn't have the option, the reason says so and
  names it, up to any `=`. That holds wherever it stands, even after `--`.

### Refusals and exits
- An unknown option comes before any other reason, though `--help` after the command still prints the
  help. `--odd` with `--even`, whose reason names both, and then `--classroom` with `solve`, come
  before any mistake in the formula.
- The place of a mistake in a formula has its line too, if that isn't the first. The line and the
  column count the characters that were typed.
- A mistake at a backslash quotes the command as it was typed, and says that only `\cdot` and `\times`
  are read. The command is the backslash and the ASCII letters after it, or else the one character
  after it, if any. A misplaced `\cdot` or `\times` keeps the reason that `*` would get too. But an
  unknown character that follows the backslash and only small letters is the mistake instead, so
  `\bigé` is refused at the `é`, and `\Bigé` at the backslash.
- A question that needs more memory than there is ends with 102, unless the system kills it first.
- If the reader of the output stops early, as `head` does, the command ends quietly with 141.

### Answers
- An answer quotes the formula as it was typed, with each run of spaces as one plain space, and none
  at either end.
- A remainder is never negative, and `solve` leads with the smallest constant that isn't negative.
- Terms cancel only if they do for every n. So with `--odd`, `2^n + (-2)^n` keeps both terms, and is
  shown to be 0 by its recurrence.
- With `--odd` or `--even`, the formula is still multiplied out in n, but the rest goes in steps of 2.
  - "odd" or "even" comes before each `n >= …` and in "each n before that", and lists of values go up
    in twos.
  - The recurrence's roots are the squares of the bases. The bases b and -b share a root, which is
    repeated only as often as the higher degree needs.
  - A classroom step, in a lemma too, has n+2 in place of n+1, and its m is the square of the base. E
    is worked out with that m, and a tie still goes by the bases, not by their squares.

### Classroom proofs
- To prove that D divides f(n), a step writes f(n+1) = m f(n) + r(n). With each power counted from the
  range's first n, c is the greatest common divisor of r's coefficients, or 0 if r is 0, and E is
  D / gcd(D, c).
- The multiplier m is the base of f that makes E smallest, and in a tie the one that's written first
  when f is multiplied out. A term with no power has the base 1, and 0 is a base like any other.
- If E is 1, the step's lines are f(n+1) multiplied out, m f(n) and r's terms, and D times a bracket.
- Otherwise r(n) = c g(n), and the step uses the lemma that E divides g(n), over the same range, with
  the line m f(n) + c g(n) before its last. c has the sign that leaves g's first term, as it's
  written, without a minus sign.
- Lemmas are numbered from 1 as they're printed, and name `g_1`, `g_2` and so on.
- A sum is written as the "Multiplied out" line is, with its parts in f(n), g(n), a and b first.
  Coefficients of 1 and parts that are 0 are left out, and an empty sum is `0`. A line is printed even
  if it repeats the one above.
- With the divisor 1, a step supposes that `f(n) = a`, and its last line is still `1(…)`.
- After the proof, `largest` ends with the values from the first n, and stops as soon as their
  greatest common divisor is the answer.

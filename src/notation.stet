// Writes sums, polynomials and recurrences as a textbook would.
import big { Integer }
import ./congruence { Linear }
import ./recurrence { Recurrence }
import ./terms { Term }

// One part of a sum, such as `-3n^2 * 2^n`. The coefficient is -3, the letters are `n^2` and the
// power is `2^n`. Either of those may be empty.
data Part { coefficient: Integer, letters: Text = "", power: Text = "" }

// Leaves out parts that are 0, and coefficients that are 1.
fn sum_of(parts: [Part]) -> Text {
  var text = ""
  for part in parts {
    if part.coefficient.is_zero() { continue }
    text.add(sign_before(text.is_empty(), part.coefficient.negative))
    text.add(part.without_sign())
  }

  if text.is_empty() { "0" } else { text }
}

table sign_before(is_first: Bool, is_negative: Bool) -> Str {
  true  | false => ""
  true  | true  => "-"
  false | false => " + "
  false | true  => " - "
}

fn Part.without_sign(self) -> Text {
  number = @coefficient.abs()
  front = if number.to_int() == 1 { "{@letters}" } else { "{number}{@letters}" }
  factors = [front, @power].filter(factor => not factor.is_empty())
  if factors.is_empty() { "1" } else { factors.join(" * ") }
}

// A number as it's written after a `*` or before a `^`.
pub fn factor(number: Integer) -> Text {
  if number.negative { "({number})" } else { "{number}" }
}

fn raised(base: Str, exponent: Int) -> Text {
  match exponent {
    0 => ""
    1 => "{base}"
    else => "{base}^{exponent}"
  }
}

// Writes `letter - amount`, in brackets unless the amount is 0.
fn shifted(letter: Str, amount: Integer) -> Text {
  if amount.is_zero() { return "{letter}" }
  "({letter}{sign_before(false, not amount.negative)}{amount.abs()})"
}

// Powers are written from the largest base down, and the plain polynomial comes last.
pub fn is_base_before(a: Integer, b: Integer) -> Bool {
  a.to_int() != 1 and (b.to_int() == 1 or a.compare(b) > 0)
}

// Writes a formula that has been multiplied out, in a form that the parser can read.
pub fn expansion(sum: [Term], start: Integer) -> Text { sum_of(parts_for(sum, start)) }

// Writes multiples of names, such as `4f(n)` or `-b`, and then a sum that has been multiplied out.
pub fn combination(multiples: [(Integer, Text)], sum: [Term], start: Integer) -> Text {
  var parts = multiples.map(((coefficient, letters)) => Part { coefficient, letters })
  parts.append(parts_for(sum, start))
  sum_of(parts)
}

// Writes a multiple of a name, such as `9a`.
pub fn multiple(coefficient: Integer, letters: Str) -> Text {
  sum_of([Part { coefficient, letters }])
}

// This isn't always the sign of the first coefficient: from 1, `2 * (-2)^(n - 1)` is `-(-2)^n`.
pub fn starts_with_minus(sum: [Term], start: Integer) -> Bool {
  parts_for(sum, start).first() is some(part) and part.coefficient.negative
}

fn parts_for(sum: [Term], start: Integer) -> List<Part> {
  var ordered = copy sum
  ordered.sort_with((a, b) => {
    if a.base == b.base { a.degree > b.degree } else { is_base_before(a.base, b.base) }
  })

  ordered.map(term => part_for(term, start))
}

// Writes `fixed + k(per_k)`, and leaves out a part that's 0.
pub fn expansion_with_k(fixed: [Term], per_k: [Term], start: Integer) -> Text {
  if per_k.is_empty() { return expansion(fixed, start) }
  multiplier = expansion(per_k, start)
  with_k = if multiplier == "1" { "k" } else { "k({multiplier})" }
  if fixed.is_empty() { with_k } else { "{expansion(fixed, start)} + {with_k}" }
}

// Writes a sum such as `4k + 19`.
pub fn linear(value: Linear, letter: Str) -> Text {
  sum_of([Part { coefficient: value.per_k, letters: letter }, Part { coefficient: value.fixed }])
}

fn part_for(term: Term, start: Integer) -> Part {
  // Writing a term never works out a power that's more than twice as long as its coefficient.
  claim before Integer.pow(raised_base, steps) {
    raised_base.magnitude.bit_length() * steps <= 2 * term.coefficient.magnitude.bit_length()
  }

  letters = raised("n", term.degree)
  if term.base.to_int() == 1 { return Part { coefficient: term.coefficient, letters } }

  base = factor(term.base)
  match coefficient_of_plain_power(term, start) {
    some(coefficient) => Part { coefficient, letters, power: "{base}^n" }
    none => Part { coefficient: term.coefficient, letters, power: "{base}^{shifted("n", start)}" }
  }
}

// Returns the whole number c for which the term's power is `c * base^n`, if there is one. It lets
// `4 * 4^(n - 1)` be written as `4^n`.
fn coefficient_of_plain_power(term: Term, start: Integer) -> Integer? {
  if start.negative or term.base.is_zero() { return none }
  if term.base.to_int() == -1 {
    return if start.magnitude.is_odd() { term.coefficient.neg() } else { term.coefficient }
  }

  // A power that's longer than the coefficient can't divide it, and may be too large to work out.
  // Each step adds at least half of the base's bits.
  steps = try start.to_int()
  most_steps = 2 * term.coefficient.magnitude.bit_length() / term.base.magnitude.bit_length()
  if steps > most_steps { return none }
  division = try term.coefficient.div_rem_truncated(term.base.pow(steps))
  if division.remainder.is_zero() { division.quotient } else { none }
}

// Writes `f(n)`, `f(n+1)` and so on.
pub fn value_name(steps: Int) -> Text {
  if steps == 0 { "f(n)" } else { "f(n+{steps})" }
}

// Writes an equation such as `f(n+2) = 5f(n+1) - 6f(n)`.
pub fn equation(recurrence: Recurrence) -> Text {
  var parts = List<Part>()
  for i, weight in reverse recurrence.weights {
    parts.push(Part { coefficient: weight, letters: value_name(recurrence.stride * i) })
  }

  "{value_name(recurrence.stride * recurrence.weights.size)} = {sum_of(parts)}"
}

// Writes the characteristic polynomial as a product, such as `(x - 4)(x - 1)^2`.
pub fn characteristic_factors(recurrence: Recurrence) -> Text {
  var roots = copy recurrence.roots, counts = Map<Text, Int>()

  // A bare `x` goes first, since `(x - 4)^2x` would look like a power of 2x.
  roots.sort_with((a, b) => not b.is_zero() and (a.is_zero() or is_base_before(a, b)))
  for root in roots { counts.increment(shifted("x", root)) }
  counts.map((root_factor, count) => raised(root_factor, count)).join("")
}

// Writes the characteristic polynomial as a sum, such as `x^2 - 5x + 6`.
pub fn characteristic_sum(recurrence: Recurrence) -> Text {
  leading = Part { coefficient: Integer.from_int(1), letters: raised("x", recurrence.weights.size) }
  var parts: List<Part> = [leading]
  for i, weight in reverse recurrence.weights {
    parts.push(Part { coefficient: weight.neg(), letters: raised("x", i) })
  }

  sum_of(parts)
}

// Multiplies a formula out into a sum of terms, or says why it isn't one.
import big { Integer, power }
import ./formula { Formula }
import ./terms { Point, Term, TooLarge, total }

pub type Unsupported =
  | n_in_base_and_exponent  // n^n
  | nonlinear_exponent      // 2^(n^2)
  | shrinking_exponent      // 2^(5-n)
  | negative_exponent       // 2^(n-2), when n starts at 1

// Whether the terms add up to the formula for every n from `start` on.
pub spec fn is_expansion(sum: [Term], formula: Formula, start: Int, k: Int) -> Bool {
  every p: Point {
    if p.start == start {
      formula.is_whole_at(p.n, k) and total(sum, start, p.n) == formula.at(p.n, k)
    }
  }
}

pub fn expand(formula: Formula, start: Integer, k: Integer) -> List<Term> {
  claim if succeeds { is_expansion(result, formula, start.value(), k.value()) }
  claim if fails Unsupported.negative_exponent { not formula.is_whole_at(start.value(), k.value()) }

  one = Integer.from_int(1)
  match formula {
    :number(number) => terms.single(number, 0, one)
    :n => terms.single(one, 1, one)
    :k => terms.single(copy k, 0, one)
    :negation(inner) => terms.negate(expand(inner, start, k))
    :sum(left, right) => terms.add(expand(left, start, k), expand(right, start, k))
    :difference(left, right) =>
      terms.add(expand(left, start, k), terms.negate(expand(right, start, k)))
    :product(left, right) => terms.multiply(expand(left, start, k), expand(right, start, k))
    :power(base, exponent) => {
      base_sum = expand(base, start, k)
      exponent_sum = expand(exponent, start, k)
      proof agrees_at(exponent_sum, exponent, k.value(), Point {
        start: start.value(),
        n: start.value(),
      })

      expand_power(base_sum, exponent_sum, start)
    }
  }
}

fn expand_power(base: [Term], exponent: [Term], start: Integer) -> List<Term> {
  claim every p: Point {
    if succeeds and p.start == start.value() {
      total(exponent, p.start, p.n) >= 0
        and total(result, p.start, p.n)
          == power(total(base, p.start, p.n), total(exponent, p.start, p.n))
    }
  }

  claim if fails Unsupported.negative_exponent { total(exponent, start.value(), start.value()) < 0 }

  line = as_line(exponent) else fail Unsupported.nonlinear_exponent
  if line.slope.sign() < 0 { fail Unsupported.shrinking_exponent }
  first = to_exponent(line.slope.mul(start).add(line.intercept))
  if line.slope.is_zero() { return terms.raise(base, first) }

  number = as_number(base) else fail Unsupported.n_in_base_and_exponent
  step = to_exponent(line.slope)
  prove every p: Point {
    power(number.value(), first + step * (p.n - p.start))
      == power(number.value(), first) * terms.unit_at(0, power(number.value(), step), p.start, p.n)
  } by {
    linear_exponent(number.value(), first, step, p.n - p.start)
  }

  terms.single(number.pow(first), 0, number.pow(step))
}

fn to_exponent(number: Integer) -> Size {
  claim if succeeds { result == number.value() }

  if number.sign() < 0 { fail Unsupported.negative_exponent }
  Size.of(number.to_int() else fail TooLarge {}) else fail TooLarge {}
}

// Stands for `slope * n + intercept`.
data Line { slope: Integer, intercept: Integer }

fn as_line(sum: [Term]) -> Line? {
  claim every p: Point {
    if result is some(line) {
      total(sum, p.start, p.n) == line.slope.value() * p.n + line.intercept.value()
    }
  }

  var slope = Integer.from_int(0), intercept = Integer.from_int(0)
  for i, term in sum {
    invariant every p: Point {
      total(sum[..i], p.start, p.n) == slope.value() * p.n + intercept.value()
    }

    if term.base.to_int() != 1 { return none }
    match term.degree {
      0 => intercept = intercept.add(term.coefficient)
      1 => slope = slope.add(term.coefficient)
      else => return none
    }
  }

  Line { slope, intercept }
}

fn as_number(sum: [Term]) -> Integer? {
  claim every p: Point {
    if result is some(number) { total(sum, p.start, p.n) == number.value() }
  }

  line = try as_line(sum)
  if line.slope.is_zero() { line.intercept } else { none }
}

// An expansion agrees with its formula at any one point.
pub proof fn agrees_at(sum: [Term], formula: Formula, k: Int, p: Point) {
  require is_expansion(sum, formula, p.start, k)
  claim total(sum, p.start, p.n) == formula.at(p.n, k)
}

proof fn linear_exponent(base: Int, first: Int, step: Int, count: Int) {
  require first >= 0, step >= 0, count >= 0
  decreases count
  claim power(base, first + step * count) == power(base, first) * power(power(base, step), count)

  if count > 0 {
    linear_exponent(base, first, step, count - 1)
    big.exponents_add(base, first + step * (count - 1), step)
  }
}

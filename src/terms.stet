// Arithmetic on formulas that have been multiplied out, into a sum of terms.
import big { Integer, power }
import ./range { Position, Range }

// Stands for `coefficient * n^degree * base^(n - start)`, where `start` is the first n in the
// range. Counting the exponent from there keeps the coefficient whole in a term such as
// `10^(2n-1)`.
pub data Term { coefficient: Integer, degree: Size, base: Integer }

// An exponent or a degree that's beyond what any machine could hold.
pub data TooLarge {}

// The value of `n^degree * base^(n - start)`.
pub spec fn unit_at(degree: Int, base: Int, start: Int, n: Int) -> Int {
  claim if base == 1 and degree == 0 { result == 1 } by { power_of_one(n - start) }
  claim if base == 1 and degree == 1 { result == n } by { power_of_one(n - start) }

  power(n, degree) * power(base, n - start)
}

pub spec fn Term.at(self, start: Int, n: Int) -> Int {
  @coefficient.value() * unit_at(@degree, @base.value(), start, n)
}

pub spec fn total(terms: [Term], start: Int, n: Int) -> Int { terms.sum(term => term.at(start, n)) }

// A value of n, in a range that begins at `start`.
pub spec data Point { start: Int, n: Int } where n >= start

pub spec fn Point.is_in(self, range: Range) -> Bool {
  @start == range.start.value() and range.has(@n)
}

pub fn single(take coefficient: Integer, degree: Size, take base: Integer) -> List<Term> {
  claim every p: Point {
    total(result, p.start, p.n) == coefficient.value() * unit_at(degree, base.value(), p.start, p.n)
  }

  if coefficient.is_zero() { [] } else { [Term { coefficient, degree, base }] }
}

// Like terms are collected and zeros are dropped, which keeps the recurrence short.
fn add_term(edit terms: List<Term>, take term: Term) {
  claim every p: Point {
    total(terms, p.start, p.n) == total(old terms, p.start, p.n) + term.at(p.start, p.n)
  }

  at = terms.find_where(other => other.degree == term.degree and other.base == term.base) else {
    terms.push(term)
    return
  }

  terms[at].coefficient = terms[at].coefficient.add(term.coefficient)
  if terms[at].coefficient.is_zero() { _ = terms.remove(at) }
}

pub fn add(take left: List<Term>, right: [Term]) -> List<Term> {
  claim every p: Point {
    total(result, p.start, p.n) == total(left, p.start, p.n) + total(right, p.start, p.n)
  }

  var sum = left
  for term in right { add_term(edit sum, term) }

  sum
}

pub fn negate(terms: [Term]) -> List<Term> {
  claim every p: Point { total(result, p.start, p.n) == -total(terms, p.start, p.n) }

  terms.map(term => Term { ..term, coefficient: term.coefficient.neg() })
}

fn Term.times(self, other: Term) -> Term {
  claim every p: Point {
    if succeeds {
      result.at(p.start, p.n) == @at(p.start, p.n) * other.at(p.start, p.n)
    }
  } by {
    units_multiply(@degree, @base.value(), other.degree, other.base.value(), p)
  }

  Term {
    coefficient: @coefficient.mul(other.coefficient),
    degree: Size.of(@degree + other.degree) else fail TooLarge {},
    base: @base.mul(other.base),
  }
}

pub fn multiply(left: [Term], right: [Term]) -> List<Term> {
  claim if succeeds {
    every p: Point {
      total(result, p.start, p.n) == total(left, p.start, p.n) * total(right, p.start, p.n)
    }
  }

  var product = List<Term>()
  for i, a in left {
    for j, b in right {
      invariant every p: Point {
        total(product, p.start, p.n)
          == total(left[..i], p.start, p.n) * total(right, p.start, p.n)
            + a.at(p.start, p.n) * total(right[..j], p.start, p.n)
      }

      add_term(edit product, a.times(b))
    }
  }

  product
}

pub fn raise(terms: [Term], exponent: Size) -> List<Term> {
  claim every p: Point {
    if succeeds {
      total(result, p.start, p.n) == power(total(terms, p.start, p.n), exponent)
    }
  } by {
    big.exponents_add(total(terms, p.start, p.n), exponent / 2, exponent / 2)
  }

  if exponent == 0 { return single(Integer.from_int(1), 0, Integer.from_int(1)) }
  half = raise(terms, exponent / 2)
  square = multiply(half, half)
  if exponent % 2 == 0 { square } else { multiply(square, terms) }
}

// Returns the sum's value at `range.nth(position)`.
pub fn nth_value(terms: [Term], range: Range, position: Position) -> Integer {
  claim result.value() == total(terms, range.start.value(), range.at(position))

  (n, steps) = (range.nth(position), range.distance_to(position))
  var sum = Integer.from_int(0)
  for i, term in terms {
    invariant sum.value() == total(terms[..i], range.start.value(), n.value())

    sum = sum.add(term.coefficient.mul(n.pow(term.degree).mul(term.base.pow(steps))))
  }

  sum
}

proof fn power_of_one(exponent: Int) { claim power(1, exponent) == 1 }

proof fn bases_multiply(a: Int, b: Int, exponent: Int) {
  claim power(a * b, exponent) == power(a, exponent) * power(b, exponent)
}

proof fn units_multiply(degree_a: Size, base_a: Int, degree_b: Size, base_b: Int, p: Point) {
  claim unit_at(degree_a + degree_b, base_a * base_b, p.start, p.n)
    == unit_at(degree_a, base_a, p.start, p.n) * unit_at(degree_b, base_b, p.start, p.n)

  big.exponents_add(p.n, degree_a, degree_b)
  bases_multiply(base_a, base_b, p.n - p.start)
}

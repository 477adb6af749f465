// Arithmetic on a polynomial in n, which is the list of its coefficients from the constant term up.
part proofs/polynomial

import big { Integer, power }
import ./divisibility { Divisor, Whole, divides }

pub spec fn value_at(polynomial: [Integer], n: Int) -> Int {
  top = polynomial.last() else return 0
  value_at(polynomial[..polynomial.size - 1], n) + top.value() * power(n, polynomial.size - 1)
}

// Adds `coefficient * n^degree`.
pub fn add_term(edit polynomial: List<Integer>, coefficient: Integer, degree: Size) {
  claim polynomial.size > 0
  claim every n: Whole {
    value_at(polynomial, n.value)
      == value_at(old polynomial, n.value) + coefficient.value() * power(n.value, degree)
  }

  spec before = polynomial
  polynomial.grow_to(degree + 1, Integer.from_int(0))
  spec padded = polynomial
  polynomial[degree] = polynomial[degree].add(coefficient)
  prove every n: Whole {
    value_at(polynomial, n.value)
      == value_at(before, n.value) + coefficient.value() * power(n.value, degree)
  } by {
    top_zeros_add_nothing(padded, before, n.value)
    one_coefficient_changes(polynomial, padded, degree, n.value)
  }
}

// Puts n + 1 in place of n, by Horner's rule, which takes only additions.
pub fn advanced(polynomial: [Integer]) -> List<Integer> {
  claim result.size == polynomial.size
  claim if polynomial.size > 0 {
    result[result.size - 1].value() == polynomial[polynomial.size - 1].value()
  }

  claim every n: Whole {
    value_at(result, n.value) == value_at(polynomial, n.value + 1)
  }

  var done = List<Integer>()
  for at, coefficient in reverse polynomial {
    invariant done.size == polynomial.size - at

    // The coefficients that have been read make a polynomial, and `done` is that one at n + 1.
    invariant every n: Whole {
      value_at(done, n.value) == value_at(polynomial[at..], n.value + 1)
    }

    prove every n: Whole {
      value_at(polynomial[at..], n.value + 1)
        == coefficient.value() + (n.value + 1) * value_at(polynomial[at + 1..], n.value + 1)
    } by {
      horner(polynomial[at..], n.value + 1)
    }

    done = horner_step(done, coefficient)
  }

  done
}

// Multiplies by n + 1, and adds a constant.
fn horner_step(polynomial: [Integer], constant: Integer) -> List<Integer> {
  claim result.size == polynomial.size + 1
  claim result[polynomial.size].value() == (polynomial.last() else constant).value()
  claim every n: Whole {
    value_at(result, n.value) == constant.value() + (n.value + 1) * value_at(polynomial, n.value)
  }

  var sum: List<Integer> = [constant]
  sum.extend(polynomial)
  spec times_n = sum
  for i, c in polynomial {
    invariant every j in i..sum.size { sum[j] == times_n[j] }

    sum[i] = sum[i].add(c)
  }

  prove every n: Whole {
    value_at(sum, n.value) == constant.value() + (n.value + 1) * value_at(polynomial, n.value)
  } by {
    horner(times_n, n.value)
    prove times_n[1..] == polynomial
    coefficients_add(sum[..polynomial.size], times_n[..polynomial.size], 1, polynomial, n.value)
  }

  sum
}

pub fn scaled(polynomial: [Integer], factor: Integer) -> List<Integer> {
  claim result.size == polynomial.size
  claim every i, c in result { c.value() == factor.value() * polynomial[i].value() }
  claim every n: Whole {
    value_at(result, n.value) == factor.value() * value_at(polynomial, n.value)
  } by {
    coefficients_scale(result, factor.value(), polynomial, n.value)
  }

  polynomial.map(c => c.mul(factor))
}

pub fn divided(polynomial: [Integer], divisor: Divisor) -> List<Integer> {
  proved require every c in polynomial { divides(divisor.value(), c.value()) }
  claim result.size == polynomial.size
  claim every n: Whole {
    value_at(polynomial, n.value) == divisor.value() * value_at(result, n.value)
  } by {
    coefficients_scale(polynomial, divisor.value(), result, n.value)
  }

  polynomial.map(c => divisibility.divide(c, divisor).quotient)
}

// Returns `left - factor * right`, without the top terms that cancel.
pub fn minus_multiple(left: [Integer], factor: Integer, right: [Integer]) -> List<Integer> {
  proved require left.size == right.size
  claim result.size <= right.size
  claim if right.size > 0
      and left[right.size - 1].value() == factor.value() * right[right.size - 1].value() {
    result.size < right.size
  }

  claim every n: Whole {
    value_at(result, n.value) == value_at(left, n.value) - factor.value() * value_at(right, n.value)
  }

  var difference = List.filled_by(left.size, i => left[i].sub(factor.mul(right[i])))
  spec whole = difference
  prove every n: Whole {
    value_at(whole, n.value) == value_at(left, n.value) - factor.value() * value_at(right, n.value)
  } by {
    coefficients_add(whole, left, -factor.value(), right, n.value)
  }

  while difference.last() is some(top) and top.is_zero() {
    invariant difference.size <= whole.size and difference == whole[..difference.size]

    _ = difference.pop()
  }

  difference
}

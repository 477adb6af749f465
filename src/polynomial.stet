// Arithmetic on a polynomial in n, which is the list of its coefficients from the constant term up.
import big { Integer }
import ./divisibility { Divisor }

// Adds `coefficient * n^degree`.
pub fn add_term(edit polynomial: List<Integer>, coefficient: Integer, degree: Size) {
  polynomial.grow_to(degree + 1, Integer.from_int(0))
  polynomial[degree] = polynomial[degree].add(coefficient)
}

// Puts n + 1 in place of n, by Horner's rule, which takes only additions.
pub fn advanced(polynomial: [Integer]) -> List<Integer> {
  var done = List<Integer>()
  for coefficient in reverse polynomial {
    // Multiplies by n + 1, and adds the coefficient.
    var next: List<Integer> = [coefficient]
    next.extend(done)
    for i, c in done { next[i] = next[i].add(c) }
    done = next
  }

  done
}

pub fn scaled(polynomial: [Integer], factor: Integer) -> List<Integer> {
  polynomial.map(c => c.mul(factor))
}

// Divides by a number that divides each coefficient.
pub fn divided(polynomial: [Integer], divisor: Divisor) -> List<Integer> {
  polynomial.map(c => divisibility.divide(c, divisor).quotient)
}

// Returns `left - factor * right`, for two of the same size, without the top terms that cancel.
pub fn minus_multiple(left: [Integer], factor: Integer, right: [Integer]) -> List<Integer> {
  require left.size == right.size

  var difference = List.filled_by(left.size, i => left[i].sub(factor.mul(right[i])))
  while difference.last() is some(top) and top.is_zero() { _ = difference.pop() }
  difference
}

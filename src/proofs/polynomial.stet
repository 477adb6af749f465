// How a polynomial's value follows from changes to its coefficients.
part of polynomial

proof fn top_zeros_add_nothing(padded: [Integer], polynomial: [Integer], n: Int) {
  require polynomial.size <= padded.size, padded[..polynomial.size] == polynomial
  require every i in polynomial.size..padded.size { padded[i].value() == 0 }
  decreases padded.size
  claim value_at(padded, n) == value_at(polynomial, n)

  if padded.size > polynomial.size {
    top_zeros_add_nothing(padded[..padded.size - 1], polynomial, n)
  }
}

proof fn one_coefficient_changes(changed: [Integer], polynomial: [Integer], degree: Int, n: Int) {
  require changed.size == polynomial.size, 0 <= degree < changed.size
  require every i, c in changed { i == degree or c == polynomial[i] }
  decreases changed.size
  claim value_at(changed, n)
    == value_at(polynomial, n)
      + (changed[degree].value() - polynomial[degree].value()) * power(n, degree)

  top = changed.size - 1
  if degree < top {
    one_coefficient_changes(changed[..top], polynomial[..top], degree, n)
  }
}

proof fn horner(polynomial: [Integer], n: Int) {
  require polynomial.size > 0
  decreases polynomial.size
  claim value_at(polynomial, n) == polynomial[0].value() + n * value_at(polynomial[1..], n)

  top = polynomial.size - 1
  if top > 0 { horner(polynomial[..top], n) }
}

proof fn coefficients_add(sum: [Integer], left: [Integer], factor: Int, right: [Integer], n: Int) {
  require sum.size == left.size, sum.size == right.size
  require every i, c in sum { c.value() == left[i].value() + factor * right[i].value() }
  decreases sum.size
  claim value_at(sum, n) == value_at(left, n) + factor * value_at(right, n)

  top = sum.size - 1
  if top >= 0 {
    coefficients_add(sum[..top], left[..top], factor, right[..top], n)
  }
}

proof fn coefficients_scale(product: [Integer], factor: Int, polynomial: [Integer], n: Int) {
  require product.size == polynomial.size
  require every i, c in product { c.value() == factor * polynomial[i].value() }
  decreases product.size
  claim value_at(product, n) == factor * value_at(polynomial, n)

  top = product.size - 1
  if top >= 0 {
    coefficients_scale(product[..top], factor, polynomial[..top], n)
  }
}

// What it means for one whole number to divide another, and the arithmetic that goes with it.
import big { Division, Integer }

pub type Divisor = Integer where it.sign() > 0, "has to be 1 or more"

// Whether `number` is a whole multiple of `divisor`. The only multiple of 0 is 0.
pub spec fn divides(divisor: Int, number: Int) -> Bool {
  opaque
  if divisor == 0 { number == 0 } else { number % divisor == 0 }
}

// The quotient, if `divisor` divides `number`.
pub spec fn cofactor(divisor: Int, number: Int) -> Int {
  opaque

  claim if divides(divisor, number) { number == divisor * result }

  if divisor == 0 { 0 } else { number / divisor }
}

// Divides so that the remainder is never negative.
pub fn divide(number: Integer, divisor: Divisor) -> Division {
  claim number.value() == divisor.value() * result.quotient.value() + result.remainder.value()
  claim 0 <= result.remainder.value() < divisor.value()
  claim (result.remainder.value() == 0) == divides(divisor.value(), number.value()) by {
    multiple(divisor.value(), result.quotient.value())
    if divides(divisor.value(), number.value()) {
      remainder_is_zero(
        divisor.value(),
        cofactor(divisor.value(), number.value()) - result.quotient.value(),
      )
    }
  }

  number.div_rem_floor(divisor) else panic("a Divisor isn't 0")
}

pub fn is_multiple(number: Integer, divisor: Divisor) -> Bool {
  claim result == divides(divisor.value(), number.value())

  divide(number, divisor).remainder.is_zero()
}

pub proof fn multiple(divisor: Int, factor: Int) { claim divides(divisor, divisor * factor) }

proof fn remainder_is_zero(divisor: Int, factor: Int) {
  claim if 0 <= divisor * factor < divisor { factor == 0 }
}

// Adding any multiple of a multiple doesn't change whether a number is one.
pub proof fn adding_a_multiple(divisor: Int, number: Int, factor: Int, added: Int) {
  require divides(divisor, added)
  claim divides(divisor, number + factor * added) == divides(divisor, number)

  multiple(divisor, cofactor(divisor, number) + factor * cofactor(divisor, added))
  multiple(divisor, cofactor(divisor, number + factor * added) - factor * cofactor(divisor, added))
}

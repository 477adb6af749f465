// What it means for one whole number to divide another, and the arithmetic that goes with it.
import big { Division, Integer }

pub type Divisor = Integer where it.sign() > 0, "has to be 1 or more"

// Any whole number. In a claim, `every d: Int` would cover only those that fit in 64 bits.
pub spec data Whole { value: Int }

// Whether `number` is a whole multiple of `divisor`. The only multiple of 0 is 0.
pub spec fn divides(divisor: Int, number: Int) -> Bool {
  opaque
  if divisor == 0 { number == 0 } else { number % divisor == 0 }
}

// The quotient, if `divisor` divides `number`.
pub spec fn cofactor(divisor: Int, number: Int) -> Int {
  opaque

  claim if divides(divisor, number) { number == divisor * result }

  if divisor == 0 { 0 } else { number / divisor }
}

// Divides so that the remainder is never negative.
pub fn divide(number: Integer, divisor: Divisor) -> Division {
  claim number.value() == divisor.value() * result.quotient.value() + result.remainder.value()
  claim 0 <= result.remainder.value() < divisor.value()
  claim (result.remainder.value() == 0) == divides(divisor.value(), number.value())

  number.div_rem_floor(divisor) else panic("a Divisor isn't 0")
}

pub fn is_multiple(number: Integer, divisor: Divisor) -> Bool {
  claim result == divides(divisor.value(), number.value())

  divide(number, divisor).remainder.is_zero()
}

// The greatest common divisor of `a` and `b`, which equals `a * x + b * y`.
pub data Bezout { gcd: Integer, x: Integer, y: Integer }

// Euclid's algorithm. The library has one too, but its result isn't proved.
pub fn extended_gcd(a: Integer, b: Divisor) -> Bezout {
  claim result.gcd.value() > 0
  claim result.gcd.value() == a.value() * result.x.value() + b.value() * result.y.value()
  claim every d: Whole {
    divides(d.value, result.gcd.value())
      == (divides(d.value, a.value()) and divides(d.value, b.value()))
  }

  zero = Integer.from_int(0)
  one = Integer.from_int(1)
  var earlier = Bezout { gcd: a, x: one, y: zero }, later = Bezout { gcd: b, x: zero, y: one }
  loop {
    decreases later.gcd.value()
    invariant earlier.gcd.value() == a.value() * earlier.x.value() + b.value() * earlier.y.value()
    invariant later.gcd.value() == a.value() * later.x.value() + b.value() * later.y.value()
    invariant every d: Whole {
      (divides(d.value, earlier.gcd.value()) and divides(d.value, later.gcd.value()))
        == (divides(d.value, a.value()) and divides(d.value, b.value()))
    }

    Division { quotient, remainder } = divide(earlier.gcd, copy later.gcd)
    prove every d: Whole {
      if divides(d.value, later.gcd.value()) {
        divides(d.value, earlier.gcd.value()) == divides(d.value, remainder.value())
      }
    } by {
      adding_a_multiple(d.value, remainder.value(), quotient.value(), later.gcd.value())
    }

    if remainder.is_zero() { return later }

    next = Bezout {
      gcd: remainder,
      x: earlier.x.sub(quotient.mul(later.x)),
      y: earlier.y.sub(quotient.mul(later.y)),
    }

    earlier = replace(edit later, next)
  }
}

// Returns the greatest common divisor of the numbers, or none if they're all 0.
pub fn gcd_of(numbers: [Integer]) -> Divisor? {
  claim (result is none) == every number in numbers { number.value() == 0 }
  claim every d: Whole {
    if result is some(gcd) {
      divides(d.value, gcd.value()) == every number in numbers { divides(d.value, number.value()) }
    }
  }

  var gcd = Integer.from_int(0)
  for i, number in numbers {
    invariant every d: Whole {
      divides(d.value, gcd.value())
        == every earlier in numbers[..i] { divides(d.value, earlier.value()) }
    }

    prove every d: Whole {
      divides(d.value, -number.value()) == divides(d.value, number.value())
    }

    if not number.is_zero() { gcd = extended_gcd(gcd, number.abs()).gcd }
  }

  Divisor.of(gcd)
}

// Adding any multiple of a multiple doesn't change whether a number is one.
pub proof fn adding_a_multiple(divisor: Int, number: Int, factor: Int, added: Int) {
  require divides(divisor, added)
  claim divides(divisor, number + factor * added) == divides(divisor, number)
}

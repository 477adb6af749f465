// Finds the largest number that divides every value of a formula.
import big { Integer }
import ./divisibility { Divisor, Whole, divides }
import ./formula { Formula }
import ./induction { Induction, always_divides }
import ./range { Range }

// `divisor` is none if every value is 0, since every number then divides them all.
pub data Largest { divisor: Divisor?, induction: Induction }

// Whether `divisor` divides every value and no larger number does, or is none and every number
// does.
pub spec fn is_largest(divisor: Divisor?, formula: Formula, range: Range, k: Int) -> Bool {
  match divisor {
    some(largest) => always_divides(largest.value(), formula, range, k) and every d: Whole {
      d.value <= largest.value() or not always_divides(d.value, formula, range, k)
    }
    none => every d: Whole { always_divides(d.value, formula, range, k) }
  }
}

// Whether the numbers that divide `gcd` are exactly those that divide all the values.
pub spec fn is_gcd(gcd: Int, values: [Integer]) -> Bool {
  every d: Whole {
    divides(d.value, gcd) == every value in values { divides(d.value, value.value()) }
  }
}

pub fn find(formula: Formula, range: Range) -> Largest {
  proved require formula.ignores_k()
  claim if succeeds { result.induction.is_for(formula, range, 0) }
  claim if succeeds and result.divisor is some(gcd) { is_gcd(gcd.value(), result.induction.values) }
  claim every k: Whole {
    if succeeds { is_largest(result.divisor, formula, range, k.value) }
  }

  // Only 0 is a multiple of 0.
  claim every k: Whole {
    if succeeds {
      (result.divisor is none) == always_divides(0, formula, range, k.value)
    }
  }

  found = induction.set_up(formula, range)
  divisor = divisibility.gcd_of(found.values)

  // The starting values have the same common divisors as all the values.
  prove every d: Whole {
    always_divides(d.value, formula, range, 0)
      == every value in found.values { divides(d.value, value.value()) }
  } by {
    found.settles(formula, range, 0, d.value)
  }

  prove is_largest(divisor, formula, range, 0)

  Largest { divisor, induction: found }
}

// Returns as few of the first values as it takes for their greatest common divisor to be `divisor`.
pub fn deciding_values(values: [Integer], divisor: Divisor) -> [Integer] {
  proved require is_gcd(divisor.value(), values)
  claim result.size <= values.size and result == values[..result.size]
  claim is_gcd(divisor.value(), result)

  var gcd = Integer.from_int(0)
  for i, value in values {
    invariant is_gcd(gcd.value(), values[..i])

    if divisibility.gcd_of([copy gcd, value]) is some(common) { gcd = common }
    if gcd == divisor { return values[..i + 1] }
  }

  values
}

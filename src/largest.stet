// Finds the largest number that divides every value of a formula.
import big { Integer }
import ./divisibility { Divisor, Whole, divides }
import ./formula { Formula }
import ./induction { Induction, always_divides }

// `divisor` is none if every value is 0, since every number then divides them all.
pub data Largest { divisor: Divisor?, induction: Induction }

// For a formula that has no k.
pub fn find(formula: Formula, start: Integer) -> Largest {
  claim if succeeds { result.induction.is_for(formula, start.value(), 0) }
  claim if succeeds and result.divisor is some(largest) {
    always_divides(largest.value(), formula, start.value(), 0)
  }

  claim every d: Whole {
    if succeeds {
      match result.divisor {
        some(largest) =>
          d.value <= largest.value() or not always_divides(d.value, formula, start.value(), 0)
        none => always_divides(d.value, formula, start.value(), 0)
      }
    }
  }

  found = induction.set_up(formula, start)
  divisor = divisibility.gcd_of(found.values)
  prove every d: Whole {
    always_divides(d.value, formula, start.value(), 0)
      == every value in found.values { divides(d.value, value.value()) }
  } by {
    found.settles(formula, start.value(), 0, d.value)
  }

  Largest { divisor, induction: found }
}

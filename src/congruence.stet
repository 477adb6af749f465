// Finds the whole numbers k that make `fixed + per_k * k` a multiple of a divisor.
part proofs/congruence

import big { Integer }
import ./divisibility { Divisor, Whole, cofactor, divide, divides }

// Stands for `fixed + per_k * k`.
pub data Linear { fixed: Integer, per_k: Integer }

pub spec fn Linear.at(self, k: Int) -> Int { @fixed.value() + @per_k.value() * k }

// Stands for all the numbers `least + step * j`, where j is any whole number.
pub data Progression { least: Integer, step: Divisor }

pub spec fn Progression.has(self, k: Int) -> Bool { divides(@step.value(), k - @least.value()) }

// Whether `least` is the smallest member that isn't negative.
pub spec fn Progression.is_reduced(self) -> Bool { 0 <= @least.value() < @step.value() }

pub fn Progression.everything() -> Progression {
  claim result.is_reduced()
  claim every k: Whole { result.has(k.value) }

  Progression { least: Integer.from_int(0), step: Integer.from_int(1) }
}

// Puts `least + step * j` in place of k, which gives a Linear in j.
pub fn Linear.along(self, progression: Progression) -> Linear {
  claim result.fixed.value() == @at(progression.least.value())
  claim result.per_k.value() == @per_k.value() * progression.step.value()

  Linear { fixed: @fixed.add(@per_k.mul(progression.least)), per_k: @per_k.mul(progression.step) }
}

// If every member makes the value a multiple, then both parts of `along` are multiples.
pub proof fn Linear.divides_along(self, progression: Progression, divisor: Int) {
  require every k: Whole {
    if progression.has(k.value) { divides(divisor, @at(k.value)) }
  }

  claim divides(divisor, @at(progression.least.value()))
  claim divides(divisor, @per_k.value() * progression.step.value())

  first = Whole { value: progression.least.value() }
  second = Whole { value: progression.least.value() + progression.step.value() }
  prove progression.has(first.value) and progression.has(second.value)
}

// Keeps just the members that make `value` a multiple of `divisor`. Returns none if none does.
pub fn Progression.narrowed(self, value: Linear, divisor: Divisor) -> Progression? {
  claim if @is_reduced() and result is some(kept) { kept.is_reduced() }
  claim every k: Whole {
    (result is some(kept) and kept.has(k.value))
      == (@has(k.value) and divides(divisor.value(), value.at(k.value)))
  }

  in_j = value.along(self)
  solutions = solve(in_j, divisor)
  prove every k: Whole {
    if @has(k.value) {
      divides(divisor.value(), value.at(k.value))
        == (solutions is some(js) and js.has(@position(k.value)))
    }
  } by {
    j = Whole { value: @position(k.value) }
    prove value.at(k.value) == in_j.at(j.value)
  }

  js = try solutions
  kept = Progression { least: @least.add(@step.mul(js.least)), step: @step.mul(js.step) }
  prove every k: Whole {
    kept.has(k.value) == (@has(k.value) and js.has(@position(k.value)))
  } by {
    progressions_nest(@step.value(), js.least.value(), js.step.value(), k.value - @least.value())
  }

  kept
}

fn solve(value: Linear, divisor: Divisor) -> Progression? {
  claim if result is some(solutions) { solutions.is_reduced() }
  claim every k: Whole {
    (result is some(solutions) and solutions.has(k.value))
      == divides(divisor.value(), value.at(k.value))
  }

  bezout = divisibility.extended_gcd(value.per_k, divisor)
  gcd: Divisor = copy bezout.gcd
  proof {
    itself = Whole { value: gcd.value() }
    prove divides(itself.value, value.per_k.value()) and divides(itself.value, divisor.value())
  }

  if not divisibility.is_multiple(value.fixed, gcd) {
    prove every k: Whole { not divides(divisor.value(), value.at(k.value)) } by {
      common_factor_is_needed(value, divisor.value(), gcd.value(), k.value)
    }

    return none
  }

  step: Divisor = divide(divisor, gcd).quotient
  fixed_share = divide(value.fixed, gcd).quotient
  solution = divide(fixed_share.mul(bezout.x).neg(), step)
  prove every k: Whole {
    divides(divisor.value(), value.at(k.value))
      == divides(step.value(), k.value - solution.remainder.value())
  } by {
    common_factor_cancels(
      gcd.value(),
      step.value(),
      fixed_share.value() + cofactor(gcd.value(), value.per_k.value()) * k.value,
    )
    inverse_solves(
      fixed_share.value(),
      cofactor(gcd.value(), value.per_k.value()),
      step.value(),
      bezout.x.value(),
      bezout.y.value(),
      k.value,
    )
    divisibility.adding_a_multiple(
      step.value(),
      k.value + fixed_share.value() * bezout.x.value(),
      solution.quotient.value(),
      step.value(),
    )
  }

  Progression { least: solution.remainder, step }
}

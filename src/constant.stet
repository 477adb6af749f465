// Finds every value of the constant k that makes a claim true.
part proofs/constant

import big { Integer }
import ./congruence { Linear, Progression }
import ./divisibility { Divisor, Whole, divides }
import ./expansion { is_expansion }
import ./formula { Formula, Letters }
import ./induction { always_divides }
import ./range { Range }
import ./recurrence { Recurrence, covers }
import ./terms { Point, Term, total }

pub data NotLinear {}

// An induction that serves for every k at once. The formula is `fixed + per_k * k`.
pub data Family {
  fixed: List<Term>,
  per_k: List<Term>,
  recurrence: Recurrence,
  values: List<Linear>,
}

// Whether, for this k, the recurrence is exact, for the reason that the proof gives, and has all
// the starting values that it needs.
pub spec fn Family.is_for(self, formula: Formula, range: Range, k: Int) -> Bool {
  @recurrence.stride == range.stride()
    and covers(@recurrence.roots, @recurrence.stride, @fixed + @per_k)
    and @recurrence.holds_from(formula, range.start.value(), k)
    and @values.size == @recurrence.weights.size
    and (every i, value in @values { value.at(k) == formula.at(range.at(i), k) })
    and every p: Point {
      if p.start == range.start.value() { @expands_at(formula, k, p) }
    }
}

pub spec fn Family.expands_at(self, formula: Formula, k: Int, p: Point) -> Bool {
  formula.is_whole_at(p.n, k)
    and formula.at(p.n, k) == total(@fixed, p.start, p.n) + total(@per_k, p.start, p.n) * k
}

// `candidates[i]` has the constants that the first i starting values allow. The list stops early at
// a value that allows none of them. `constants` is then none, and is otherwise the last candidate.
pub data Solution { family: Family, candidates: List<Progression>, constants: Progression? }

pub spec fn allows(values: [Linear], divisor: Int, k: Int) -> Bool {
  every value in values { divides(divisor, value.at(k)) }
}

// Whether the constants are exactly those that make the claim true, starting from the least.
pub spec fn are_constants(
  constants: Progression?,
  divisor: Int,
  formula: Formula,
  range: Range,
) -> Bool {
  (constants is none or constants is some(found) and found.is_reduced()) and every k: Whole {
    (constants is some(found) and found.has(k.value))
      == always_divides(divisor, formula, range, k.value)
  }
}

// Whether the candidates are right, and end either with the constants or just before the starting
// value that leaves no k.
pub spec fn Solution.is_narrowed(self, divisor: Int) -> Bool {
  values = @family.values
  ends_rightly = match @constants {
    some(found) => @candidates.size == values.size + 1 and @candidates[values.size] == found
    none => 1 <= @candidates.size <= values.size
      and every k: Whole { not allows(values[..@candidates.size], divisor, k.value) }
  }

  ends_rightly and every k: Whole {
    every i, candidate in @candidates {
      candidate.is_reduced() and candidate.has(k.value) == allows(values[..i], divisor, k.value)
    }
  }
}

pub fn solve(formula: Formula, range: Range, divisor: Divisor) -> Solution {
  claim if succeeds {
    are_constants(result.constants, divisor.value(), formula, range)
  }

  claim if succeeds { result.is_narrowed(divisor.value()) }
  claim every k: Whole {
    if succeeds { result.family.is_for(formula, range, k.value) }
  }

  // If no constant works, that waits for no recurrence, and for no value after the one that shows
  // it.
  claim if succeeds and result.constants is none {
    Recurrence.for_terms never called and terms.value_after.calls.size <= 2 * result.candidates.size
  }

  family = set_up(formula, range)
  prove every k: Whole {
    always_divides(divisor.value(), formula, range, k.value)
      == allows(family.values, divisor.value(), k.value)
  } by {
    family.settles(formula, range, k.value, divisor.value())
  }

  var allowed = Progression.everything(), candidates: List<Progression> = [allowed]
  for i, value in family.values {
    invariant allowed.is_reduced() and candidates.size == i + 1

    invariant every k: Whole {
      allowed.has(k.value) == allows(family.values[..i], divisor.value(), k.value)
    }

    allowed = allowed.narrowed(value, divisor)
      else return Solution { family, candidates, constants: none }
    candidates.push(copy allowed)
  }

  Solution { family, candidates, constants: allowed }
}

fn set_up(formula: Formula, range: Range) -> Family {
  claim every k: Whole {
    if succeeds { result.is_for(formula, range, k.value) }
  }

  if not formula.is_linear_in_k() { fail NotLinear {} }
  fixed = expansion.expand(formula, range.start, Integer.from_int(0))
  per_k =
    terms.add(expansion.expand(formula, range.start, Integer.from_int(1)), terms.negate(fixed))

  // The two parts aren't collected, since terms that cancel for one k don't for another.
  both = fixed + per_k
  prove is_expansion(both, formula, range.start.value(), 1)
  recurrence = Recurrence.for_terms(both, range.stride())

  // The recurrence holds for k = 0 and for k = 1, and so for every k.
  proof {
    recurrence.is_obeyed_from(formula, range.start.value(), 0, fixed)
    recurrence.is_obeyed_from(formula, range.start.value(), 1, both)
  }

  order = recurrence.weights.size
  fixed_values = terms.first_values(fixed, range, order)
  values_per_k = terms.first_values(per_k, range, order)
  values = List.filled_by(order, i => Linear { fixed: fixed_values[i], per_k: values_per_k[i] })
  family = Family { fixed, per_k, recurrence, values }
  prove every k: Whole { family.is_for(formula, range, k.value) } by {
    family.serves(formula, range, k.value)
  }

  family
}

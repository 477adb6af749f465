// Finds every value of the constant k that makes a claim true.
part proofs/constant

import big { Integer }
import ./congruence { Linear, Progression }
import ./divisibility { Divisor, Whole, divides }
import ./expansion { is_expansion }
import ./formula { Formula, Letters }
import ./induction { always_divides, is_always_whole }
import ./range { Position, Range }
import ./recurrence { Recurrence, covers, order_for }
import ./terms { Point, Term, total }

pub data NotLinear {}

// A formula that has been multiplied out, into `fixed + per_k * k`.
pub data Parts { fixed: List<Term>, per_k: List<Term> }

pub spec fn Parts.expand_at(self, formula: Formula, k: Int, p: Point) -> Bool {
  formula.is_whole_at(p.n, k)
    and formula.at(p.n, k) == total(@fixed, p.start, p.n) + total(@per_k, p.start, p.n) * k
}

// An induction that serves for every k at once.
pub data Family { parts: Parts, recurrence: Recurrence, values: List<Linear> }

// Whether, for this k, the recurrence is exact, for the reason that the proof gives, and has all
// the starting values that it needs.
pub spec fn Family.is_for(self, formula: Formula, range: Range, k: Int) -> Bool {
  @recurrence.stride == range.stride()
    and covers(@recurrence.roots, @recurrence.stride, @parts.fixed + @parts.per_k)
    and @recurrence.holds_from(formula, range.start.value(), k)
    and @values.size == @recurrence.weights.size
    and (every i, value in @values { value.at(k) == formula.at(range.at(i), k) })
    and every p: Point {
      if p.start == range.start.value() { @parts.expand_at(formula, k, p) }
    }
}

// `candidates[i]` has the constants that the first i starting values allow. The list ends with the
// constants that work, or stops early at a value that allows none of them.
pub data Solution { candidates: List<Progression>, outcome: Outcome }

pub type Outcome =
  | solved(constants: Progression, family: Family)
  // The starting values, as far as the one that leaves no k.
  | impossible(values: List<Linear>)

pub fn Solution.constants(self) -> Progression? {
  if @outcome is :solved(constants, _) { constants } else { none }
}

pub fn Solution.values(self) -> [Linear] {
  match @outcome {
    :solved(_, family) => family.values
    :impossible(values) => values
  }
}

// Whether, for this k, the values are the formula's first ones, and any induction is right.
pub spec fn Solution.is_for(self, formula: Formula, range: Range, k: Int) -> Bool {
  match @outcome {
    :solved(_, family) => family.is_for(formula, range, k)
    :impossible(values) => is_always_whole(formula, range.start.value(), k)
      and every i, value in values { value.at(k) == formula.at(range.at(i), k) }
  }
}

pub spec fn allows(values: [Linear], divisor: Int, k: Int) -> Bool {
  every value in values { divides(divisor, value.at(k)) }
}

// Whether the constants are exactly those that make the claim true, starting from the least.
pub spec fn are_constants(
  constants: Progression?,
  divisor: Int,
  formula: Formula,
  range: Range,
) -> Bool {
  (constants is none or constants is some(found) and found.is_reduced()) and every k: Whole {
    (constants is some(found) and found.has(k.value))
      == always_divides(divisor, formula, range, k.value)
  }
}

// Whether the candidates are right, and end either with the constants or just before the starting
// value that leaves no k.
pub spec fn Solution.is_narrowed(self, divisor: Int) -> Bool {
  values = @values()
  ends_rightly = match @constants() {
    some(found) => @candidates.size == values.size + 1 and @candidates[values.size] == found
    none => 1 <= @candidates.size <= values.size
      and every k: Whole { not allows(values[..@candidates.size], divisor, k.value) }
  }

  ends_rightly and every k: Whole {
    every i, candidate in @candidates {
      candidate.is_reduced() and candidate.has(k.value) == allows(values[..i], divisor, k.value)
    }
  }
}

pub fn solve(formula: Formula, range: Range, divisor: Divisor) -> Solution {
  claim if succeeds {
    are_constants(result.constants(), divisor.value(), formula, range)
  }

  claim if succeeds { result.is_narrowed(divisor.value()) }
  claim every k: Whole {
    if succeeds { result.is_for(formula, range, k.value) }
  }

  // "No k" waits for no recurrence, and for no value after the one that shows it.
  claim if succeeds and result.outcome is :impossible(_) {
    Recurrence.for_terms never called and terms.nth_value.calls.size <= 2 * result.candidates.size
  }

  parts = split(formula, range.start)

  // The two parts aren't collected, since terms that cancel for one k don't for another.
  both = parts.fixed + parts.per_k
  order = order_for(both, range.stride())
  var values = List<Linear>()
  var allowed = Progression.everything(), candidates: List<Progression> = [allowed]
  while values.size < order {
    decreases order - values.size
    invariant values.size <= order and terms.nth_value.calls.size == 2 * values.size

    // Just the constants that the values so far allow are left.
    invariant every k: Whole {
      allowed.has(k.value) == allows(values, divisor.value(), k.value)
    }

    value = parts.nth_value(range, values.size)
    values.push(copy value)
    allowed = allowed.narrowed(value, divisor) else {
      proof parts.rule_out(values, formula, range, divisor.value())
      return Solution { candidates, outcome: :impossible(values) }
    }

    candidates.push(copy allowed)
  }

  family = Family { parts, recurrence: Recurrence.for_terms(both, range.stride()), values }
  proof family.settles(formula, range, divisor.value())
  Solution { candidates, outcome: :solved(allowed, family) }
}

spec fn Parts.are_of(self, formula: Formula, start: Int) -> Bool {
  is_linear(formula)
    and is_expansion(@fixed, formula, start, 0)
    and is_expansion(@fixed + @per_k, formula, start, 1)
}

spec fn Parts.begin_with(self, values: [Linear], range: Range) -> Bool {
  every i, value in values {
    value.fixed.value() == total(@fixed, range.start.value(), range.at(i))
      and value.per_k.value() == total(@per_k, range.start.value(), range.at(i))
  }
}

fn split(formula: Formula, start: Integer) -> Parts {
  claim if succeeds { result.are_of(formula, start.value()) }

  if not formula.is_linear_in_k() { fail NotLinear {} }
  fixed = expansion.expand(formula, start, Integer.from_int(0))
  per_k = terms.add(expansion.expand(formula, start, Integer.from_int(1)), terms.negate(fixed))
  Parts { fixed, per_k }
}

fn Parts.nth_value(self, range: Range, position: Position) -> Linear {
  Linear {
    fixed: terms.nth_value(@fixed, range, position),
    per_k: terms.nth_value(@per_k, range, position),
  }
}

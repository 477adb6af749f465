// Sets up an induction for a formula, and uses it to prove or refute a claim.
import big { Integer }
import ./divisibility { Divisor, Whole, divides }
import ./expansion { is_expansion }
import ./formula { Formula }
import ./range { Range }
import ./recurrence { Recurrence, covers, order_for }
import ./terms { Point, Term, total }

// All that a proof shows: the formula multiplied out, its recurrence and its starting values.
pub data Induction { sum: List<Term>, recurrence: Recurrence, values: List<Integer> }

// Whether these are the formula's values at the first n in the range, the second and so on.
pub spec fn are_first_values(values: [Integer], formula: Formula, range: Range, k: Int) -> Bool {
  every i, value in values { value.value() == formula.at(range.at(i), k) }
}

// Whether the recurrence is exact in the range's steps, for the reason that the proof gives, and
// has all the starting values that it needs.
pub spec fn Induction.is_for(self, formula: Formula, range: Range, k: Int) -> Bool {
  is_expansion(@sum, formula, range.start.value(), k)
    and @recurrence.stride == range.stride()
    and covers(@recurrence.roots, @recurrence.stride, @sum)
    and @recurrence.holds_from(formula, range.start.value(), k)
    and @values.size == @recurrence.weights.size
    and are_first_values(@values, formula, range, k)
}

// Whether `divisor` divides the formula's value for every n in the range, with no upper limit.
pub spec fn always_divides(divisor: Int, formula: Formula, range: Range, k: Int) -> Bool {
  every n: Whole {
    if range.has(n.value) { divides(divisor, formula.at(n.value, k)) }
  }
}

// Whether the formula's value is a whole number for every n from `start` on.
pub spec fn is_always_whole(formula: Formula, start: Int, k: Int) -> Bool {
  every p: Point {
    if p.start == start { formula.is_whole_at(p.n, k) }
  }
}

pub data Counterexample { n: Integer, value: Integer, earlier_values: List<Integer> }

pub spec fn Counterexample.is_smallest(self, formula: Formula, range: Range, divisor: Int) -> Bool {
  @n.value() == range.at(@earlier_values.size)
    and @value.value() == formula.at(@n.value(), 0)
    and not divides(divisor, @value.value())
    and are_first_values(@earlier_values, formula, range, 0)
    and every value in @earlier_values { divides(divisor, value.value()) }
}

pub type Verdict = always(Induction) | refuted(Counterexample)

// Decides whether `divisor` divides every value of a formula that has no k. It tries the starting
// values first, since the recurrence can take far longer, and a false claim doesn't need it.
pub fn decide(formula: Formula, range: Range, divisor: Divisor) -> Verdict {
  proved require formula.ignores_k()
  claim if succeeds { is_always_whole(formula, range.start.value(), 0) }
  claim every k: Whole {
    if succeeds {
      (result is :always(_)) == always_divides(divisor.value(), formula, range, k.value)
    }
  }

  // A counterexample is never of the wrong parity, and going up in twos skips no smaller one.
  claim every n: Whole {
    if succeeds and result is :refuted(example) {
      is_earlier = range.has(n.value) and n.value < example.n.value()
      range.has(example.n.value())
        and (not is_earlier or divides(divisor.value(), formula.at(n.value, 0)))
    }
  }

  claim if succeeds {
    match result {
      :always(induction) => induction.is_for(formula, range, 0)
      :refuted(example) => example.is_smallest(formula, range, divisor.value())
    }
  }

  // A false claim waits for no recurrence, and for no value after its counterexample.
  claim if succeeds and result is :refuted(example) {
    Recurrence.for_terms never called
      and terms.nth_value.calls.size <= example.earlier_values.size + 1
  }

  sum = expansion.expand(formula, range.start, Integer.from_int(0))
  order = order_for(sum, range.stride())
  var values = List<Integer>()
  while values.size < order {
    decreases order - values.size

    n = range.nth(values.size)
    value = terms.nth_value(sum, range, values.size)
    proof expansion.agrees_at(sum, formula, 0, Point { start: range.start.value(), n: n.value() })
    if not divisibility.is_multiple(value, divisor) {
      return :refuted(Counterexample { n, value, earlier_values: values })
    }

    values.push(value)
  }

  induction = complete(formula, range, sum, values)
  proof induction.settles(formula, range, 0, divisor.value())
  :always(induction)
}

// Sets up the induction for a formula that has no k. This is for `largest`, which has no divisor to
// try the values on, and so can't stop early as `decide` does.
pub fn set_up(formula: Formula, range: Range) -> Induction {
  proved require formula.ignores_k()
  claim if succeeds { result.is_for(formula, range, 0) }

  complete(formula, range, expansion.expand(formula, range.start, Integer.from_int(0)), [])
}

// Builds the recurrence, and then any starting values that aren't known yet.
fn complete(
  formula: Formula,
  range: Range,
  take sum: List<Term>,
  take known: List<Integer>,
) -> Induction {
  proved require is_expansion(sum, formula, range.start.value(), 0)
  proved require are_first_values(known, formula, range, 0)
  proved require known.size <= order_for(sum, range.stride())
  claim result.is_for(formula, range, 0)
  claim if known.size == order_for(sum, range.stride()) { result.values == known }

  recurrence = Recurrence.for_terms(sum, range.stride())
  proof recurrence.is_obeyed_from(formula, range.start.value(), 0, sum)
  var values = known
  while values.size < recurrence.weights.size {
    decreases recurrence.weights.size - values.size

    proof expansion.agrees_at(sum, formula, 0, Point {
      start: range.start.value(),
      n: range.at(values.size),
    })

    values.push(terms.nth_value(sum, range, values.size))
  }

  Induction { sum, recurrence, values }
}

// A number divides every value exactly when it divides the starting values.
pub proof fn Induction.settles(self, formula: Formula, range: Range, k: Int, divisor: Int) {
  require @is_for(formula, range, k)
  claim always_divides(divisor, formula, range, k)
    == every value in @values { divides(divisor, value.value()) }

  first_cases_settle(@recurrence, formula, range, k, divisor)
}

pub proof fn first_cases_settle(
  recurrence: Recurrence,
  formula: Formula,
  range: Range,
  k: Int,
  divisor: Int,
) {
  require recurrence.stride == range.stride()
  require recurrence.holds_from(formula, range.start.value(), k)
  claim always_divides(divisor, formula, range, k)
    == every i in 0..recurrence.weights.size { divides(divisor, formula.at(range.at(i), k)) }

  if every i in 0..recurrence.weights.size { divides(divisor, formula.at(range.at(i), k)) } {
    prove every n: Whole {
      if range.has(n.value) { divides(divisor, formula.at(n.value, k)) }
    } by {
      by_induction(recurrence, formula, range, k, divisor, range.position_of(n.value))
    }
  }
}

// The argument that the program prints: past the starting cases, each value is a sum of multiples
// of earlier ones.
proof fn by_induction(
  recurrence: Recurrence,
  formula: Formula,
  range: Range,
  k: Int,
  divisor: Int,
  steps: Int,
) {
  require recurrence.stride == range.stride()
  require recurrence.holds_from(formula, range.start.value(), k), steps >= 0
  require every i in 0..recurrence.weights.size { divides(divisor, formula.at(range.at(i), k)) }
  decreases steps
  claim divides(divisor, formula.at(range.at(steps), k))

  order = recurrence.weights.size
  if steps >= order {
    n = range.at(steps - order)
    prove every i in 0..order { divides(divisor, formula.at(n + recurrence.stride * i, k)) } by {
      by_induction(recurrence, formula, range, k, divisor, steps - order + i)
    }

    sum_of_multiples(recurrence.weights, recurrence.stride, formula, n, k, divisor, order)
    recurrence.holds_at_point(formula, k, Point { start: range.start.value(), n })
  }
}

proof fn sum_of_multiples(
  weights: [Integer],
  stride: Int,
  formula: Formula,
  n: Int,
  k: Int,
  divisor: Int,
  count: Int,
) {
  require 0 <= count <= weights.size,
    every i in 0..count { divides(divisor, formula.at(n + stride * i, k)) }
  decreases count
  claim divides(
    divisor,
    range_list(0, count).sum(i => weights[i].value() * formula.at(n + stride * i, k)),
  )

  if count > 0 {
    last = count - 1
    sum_of_multiples(weights, stride, formula, n, k, divisor, last)
    divisibility.adding_a_multiple(
      divisor,
      range_list(0, last).sum(i => weights[i].value() * formula.at(n + stride * i, k)),
      weights[last].value(),
      formula.at(n + stride * last, k),
    )
  }
}

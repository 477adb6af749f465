// Sets up an induction for a formula, and uses it to prove or refute a claim.
import big { Integer }
import ./divisibility { Divisor, Whole, divides }
import ./expansion { is_expansion }
import ./formula { Formula }
import ./recurrence { Recurrence, covers }
import ./terms { Point, Term, total }

// All that a proof shows: the formula multiplied out, its recurrence and its starting values.
pub data Induction { sum: List<Term>, recurrence: Recurrence, values: List<Integer> }

// Whether these are the formula's values at `start`, `start + 1` and so on.
pub spec fn are_first_values(values: [Integer], formula: Formula, start: Int, k: Int) -> Bool {
  every i, value in values { value.value() == formula.at(start + i, k) }
}

// Whether the recurrence is exact from `start` on, for the reason that the proof gives, and has all
// the starting values that it needs.
pub spec fn Induction.is_for(self, formula: Formula, start: Int, k: Int) -> Bool {
  is_expansion(@sum, formula, start, k)
    and covers(@recurrence.roots, @recurrence.stride, @sum)
    and @recurrence.holds_from(formula, start, k)
    and @values.size == @recurrence.weights.size
    and are_first_values(@values, formula, start, k)
}

// Whether `divisor` divides the formula's value for every n from `start` on, with no upper limit.
pub spec fn always_divides(divisor: Int, formula: Formula, start: Int, k: Int) -> Bool {
  every p: Point {
    if p.start == start { divides(divisor, formula.at(p.n, k)) }
  }
}

// Whether the formula's value is a whole number for every n from `start` on.
pub spec fn is_always_whole(formula: Formula, start: Int, k: Int) -> Bool {
  every p: Point {
    if p.start == start { formula.is_whole_at(p.n, k) }
  }
}

pub data Counterexample { n: Integer, value: Integer, earlier_values: List<Integer> }

pub spec fn Counterexample.is_smallest(self, formula: Formula, start: Int, divisor: Int) -> Bool {
  @n.value() == start + @earlier_values.size
    and @value.value() == formula.at(@n.value(), 0)
    and not divides(divisor, @value.value())
    and are_first_values(@earlier_values, formula, start, 0)
    and every value in @earlier_values { divides(divisor, value.value()) }
}

pub type Verdict = always(Induction) | refuted(Counterexample)

// Decides whether `divisor` divides every value of a formula that has no k.
pub fn decide(formula: Formula, start: Integer, divisor: Divisor) -> Verdict {
  proved require formula.ignores_k()
  claim if succeeds { is_always_whole(formula, start.value(), 0) }
  claim every k: Whole {
    if succeeds {
      (result is :always(_)) == always_divides(divisor.value(), formula, start.value(), k.value)
    }
  }

  claim if succeeds {
    match result {
      :always(induction) => induction.is_for(formula, start.value(), 0)
      :refuted(example) => example.is_smallest(formula, start.value(), divisor.value())
    }
  }

  induction = set_up(formula, start)
  proof induction.settles(formula, start.value(), 0, divisor.value())
  for i, value in induction.values {
    if not divisibility.is_multiple(value, divisor) {
      return :refuted(Counterexample {
        n: start.add_int(i),
        value,
        earlier_values: copy induction.values[..i],
      })
    }
  }

  :always(induction)
}

// Sets up the induction for a formula that has no k.
pub fn set_up(formula: Formula, start: Integer) -> Induction {
  proved require formula.ignores_k()
  claim if succeeds { result.is_for(formula, start.value(), 0) }

  sum = expansion.expand(formula, start, Integer.from_int(0))
  recurrence = Recurrence.for_terms(sum)
  values = terms.first_values(sum, start, recurrence.weights.size)
  proof recurrence.is_obeyed_from(formula, start.value(), 0, sum)
  prove every i, value in values { value.value() == formula.at(start.value() + i, 0) } by {
    expansion.value_at(sum, formula, 0, Point { start: start.value(), n: start.value() + i })
  }

  Induction { sum, recurrence, values }
}

// A number divides every value exactly when it divides the starting values.
pub proof fn Induction.settles(self, formula: Formula, start: Int, k: Int, divisor: Int) {
  require @is_for(formula, start, k)
  claim always_divides(divisor, formula, start, k)
    == every value in @values { divides(divisor, value.value()) }

  first_cases_settle(@recurrence, formula, start, k, divisor)
}

pub proof fn first_cases_settle(
  recurrence: Recurrence,
  formula: Formula,
  start: Int,
  k: Int,
  divisor: Int,
) {
  require recurrence.holds_from(formula, start, k)
  claim always_divides(divisor, formula, start, k)
    == every i in 0..recurrence.weights.size { divides(divisor, formula.at(start + i, k)) }

  if always_divides(divisor, formula, start, k) {
    prove every i in 0..recurrence.weights.size { divides(divisor, formula.at(start + i, k)) } by {
      divides_at(divisor, formula, k, Point { start, n: start + i })
    }
  } else if every i in 0..recurrence.weights.size { divides(divisor, formula.at(start + i, k)) } {
    prove every p: Point {
      if p.start == start { divides(divisor, formula.at(p.n, k)) }
    } by {
      by_induction(recurrence, formula, start, k, divisor, p.n - start)
    }
  }
}

proof fn divides_at(divisor: Int, formula: Formula, k: Int, p: Point) {
  require always_divides(divisor, formula, p.start, k)
  claim divides(divisor, formula.at(p.n, k))
}

// The argument that the program prints: past the starting cases, each value is a sum of multiples
// of earlier ones.
proof fn by_induction(
  recurrence: Recurrence,
  formula: Formula,
  start: Int,
  k: Int,
  divisor: Int,
  steps: Int,
) {
  require recurrence.holds_from(formula, start, k), steps >= 0
  require every i in 0..recurrence.weights.size { divides(divisor, formula.at(start + i, k)) }
  decreases steps
  claim divides(divisor, formula.at(start + steps, k))

  order = recurrence.weights.size
  if steps >= order {
    n = start + steps - order
    prove every i in 0..order { divides(divisor, formula.at(n + i, k)) } by {
      by_induction(recurrence, formula, start, k, divisor, steps - order + i)
    }

    sum_of_multiples(recurrence.weights, formula, n, k, divisor, order)
    recurrence.holds_at_point(formula, k, Point { start, n })
  }
}

proof fn sum_of_multiples(
  weights: [Integer],
  formula: Formula,
  n: Int,
  k: Int,
  divisor: Int,
  count: Int,
) {
  require 0 <= count <= weights.size, every i in 0..count { divides(divisor, formula.at(n + i, k)) }
  decreases count
  claim divides(divisor, range_list(0, count).sum(i => weights[i].value() * formula.at(n + i, k)))

  if count > 0 {
    last = count - 1
    sum_of_multiples(weights, formula, n, k, divisor, last)
    divisibility.adding_a_multiple(
      divisor,
      range_list(0, last).sum(i => weights[i].value() * formula.at(n + i, k)),
      weights[last].value(),
      formula.at(n + last, k),
    )
  }
}

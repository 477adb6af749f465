// Why the inductions for k = 0 and k = 1 give one for every k.
part of constant

spec fn is_linear(formula: Formula) -> Bool {
  every x: Letters { formula.is_linear_at(x.n, x.k) }
}

proof fn linear_at(formula: Formula, x: Letters) {
  require is_linear(formula)
  claim formula.is_linear_at(x.n, x.k)
}

spec fn weighted(
  weights: [Integer],
  stride: Int,
  formula: Formula,
  n: Int,
  k: Int,
  count: Int,
) -> Int {
  require 0 <= count <= weights.size

  range_list(0, count).sum(i => weights[i].value() * formula.at(n + stride * i, k))
}

proof fn weighted_is_linear(
  weights: [Integer],
  stride: Int,
  formula: Formula,
  n: Int,
  k: Int,
  count: Int,
) {
  require is_linear(formula), 0 <= count <= weights.size
  decreases count
  claim weighted(weights, stride, formula, n, k, count)
    == weighted(weights, stride, formula, n, 0, count)
      + (
        weighted(weights, stride, formula, n, 1, count)
          - weighted(weights, stride, formula, n, 0, count)
      ) * k

  if count > 0 {
    weighted_is_linear(weights, stride, formula, n, k, count - 1)
    linear_at(formula, Letters { n: n + stride * (count - 1), k })
  }
}

proof fn holds_for_every_k(recurrence: Recurrence, formula: Formula, k: Int, p: Point) {
  require is_linear(formula)
  require recurrence.holds_from(formula, p.start, 0), recurrence.holds_from(formula, p.start, 1)
  claim recurrence.holds_at(formula, p.n, k)

  weighted_is_linear(
    recurrence.weights, recurrence.stride, formula, p.n, k, recurrence.weights.size,
  )
}

proof fn Family.serves(self, formula: Formula, range: Range, k: Int) {
  spec start = range.start.value()

  require is_linear(formula), @recurrence.stride == range.stride()
  require is_expansion(@fixed, formula, start, 0), is_expansion(@fixed + @per_k, formula, start, 1)
  require @recurrence.holds_from(formula, start, 0), @recurrence.holds_from(formula, start, 1)
  require covers(@recurrence.roots, @recurrence.stride, @fixed + @per_k)
  require @values.size == @recurrence.weights.size
  require every i, value in @values {
    value.fixed.value() == total(@fixed, start, range.at(i))
      and value.per_k.value() == total(@per_k, start, range.at(i))
  }

  claim @is_for(formula, range, k)

  prove every p: Point {
    if p.start == start { @recurrence.holds_at(formula, p.n, k) }
  } by {
    holds_for_every_k(@recurrence, formula, k, p)
  }

  prove every p: Point {
    if p.start == start { @expands_at(formula, k, p) }
  }
}

proof fn Family.settles(self, formula: Formula, range: Range, k: Int, divisor: Int) {
  require @is_for(formula, range, k)
  claim always_divides(divisor, formula, range, k) == allows(@values, divisor, k)

  induction.first_cases_settle(@recurrence, formula, range, k, divisor)
}

// A constant that fails at one of the first values fails for the range.
proof fn Parts.rule_out(
  self,
  values: [Linear],
  formula: Formula,
  range: Range,
  k: Int,
  divisor: Int,
) {
  spec start = range.start.value()

  require @are_of(formula, start), @begin_with(values, range), not allows(values, divisor, k)

  claim is_always_whole(formula, start, k)
  claim every i, value in values { value.at(k) == formula.at(range.at(i), k) }
  claim not always_divides(divisor, formula, range, k)

  prove every i, value in values { value.at(k) == formula.at(range.at(i), k) } by {
    p = Point { start, n: range.at(i) }
    expansion.value_at(@fixed, formula, 0, p)
    expansion.value_at(@fixed + @per_k, formula, 1, p)
    linear_at(formula, Letters { n: p.n, k })
  }
}

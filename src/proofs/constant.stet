// Why the inductions for k = 0 and k = 1 give one for every k.
part of constant

spec fn is_linear(formula: Formula) -> Bool {
  every x: Letters { formula.is_linear_at(x.n, x.k) }
}

proof fn linear_at(formula: Formula, x: Letters) {
  require is_linear(formula)
  claim formula.is_linear_at(x.n, x.k)
}

spec fn weighted(
  weights: [Integer],
  stride: Int,
  formula: Formula,
  n: Int,
  k: Int,
  count: Int,
) -> Int {
  require 0 <= count <= weights.size

  range_list(0, count).sum(i => weights[i].value() * formula.at(n + stride * i, k))
}

proof fn weighted_is_linear(
  weights: [Integer],
  stride: Int,
  formula: Formula,
  n: Int,
  k: Int,
  count: Int,
) {
  require is_linear(formula), 0 <= count <= weights.size
  decreases count
  claim weighted(weights, stride, formula, n, k, count)
    == weighted(weights, stride, formula, n, 0, count)
      + (
        weighted(weights, stride, formula, n, 1, count)
          - weighted(weights, stride, formula, n, 0, count)
      ) * k

  if count > 0 {
    weighted_is_linear(weights, stride, formula, n, k, count - 1)
    linear_at(formula, Letters { n: n + stride * (count - 1), k })
  }
}

proof fn holds_for_every_k(recurrence: Recurrence, formula: Formula, k: Int, p: Point) {
  require is_linear(formula)
  require recurrence.holds_from(formula, p.start, 0), recurrence.holds_from(formula, p.start, 1)
  claim recurrence.holds_at(formula, p.n, k)

  weighted_is_linear(
    recurrence.weights, recurrence.stride, formula, p.n, k, recurrence.weights.size,
  )
}

// What `solve` knows of a family once it has built it.
spec fn Family.is_built_from(self, formula: Formula, range: Range) -> Bool {
  @parts.are_of(formula, range.start.value())
    and @parts.begin_with(@values, range)
    and @recurrence.stride == range.stride()
    and covers(@recurrence.roots, @recurrence.stride, @parts.fixed + @parts.per_k)
    and @values.size == @recurrence.weights.size
}

proof fn Family.serves(self, formula: Formula, range: Range, k: Int) {
  spec start = range.start.value()

  require @is_built_from(formula, range)

  claim @is_for(formula, range, k)

  // The recurrence holds for k = 0 and for k = 1, and so for every k.
  @recurrence.is_obeyed_from(formula, start, 0, @parts.fixed)
  @recurrence.is_obeyed_from(formula, start, 1, @parts.fixed + @parts.per_k)
  prove every p: Point {
    if p.start == start { @recurrence.holds_at(formula, p.n, k) }
  } by {
    holds_for_every_k(@recurrence, formula, k, p)
  }

  prove every p: Point {
    if p.start == start { @parts.expand_at(formula, k, p) }
  }
}

// A constant works for the whole range exactly when the starting values allow it.
proof fn Family.settles(self, formula: Formula, range: Range, divisor: Int) {
  require @is_built_from(formula, range)
  claim every k: Whole { @is_for(formula, range, k.value) } by { @serves(formula, range, k.value) }

  claim every k: Whole {
    always_divides(divisor, formula, range, k.value) == allows(@values, divisor, k.value)
  } by {
    induction.first_cases_settle(@recurrence, formula, range, k.value, divisor)
  }
}

// The parts' first values give the formula's, whatever k is.
proof fn Parts.give_values(self, values: [Linear], formula: Formula, range: Range, k: Int) {
  spec start = range.start.value()

  require @are_of(formula, start), @begin_with(values, range)

  claim is_always_whole(formula, start, k)
  claim every i, value in values { value.at(k) == formula.at(range.at(i), k) }

  prove every i, value in values { value.at(k) == formula.at(range.at(i), k) } by {
    p = Point { start, n: range.at(i) }
    expansion.agrees_at(@fixed, formula, 0, p)
    expansion.agrees_at(@fixed + @per_k, formula, 1, p)
    linear_at(formula, Letters { n: p.n, k })
  }
}

// If the first values allow no constant, then none works for the range.
proof fn Parts.rule_out(self, values: [Linear], formula: Formula, range: Range, divisor: Int) {
  require @are_of(formula, range.start.value()), @begin_with(values, range)
  require every k: Whole { not allows(values, divisor, k.value) }
  claim every k: Whole {
    is_always_whole(formula, range.start.value(), k.value)
      and (every i, value in values { value.at(k.value) == formula.at(range.at(i), k.value) })
      and not always_divides(divisor, formula, range, k.value)
  } by {
    @give_values(values, formula, range, k.value)
  }
}

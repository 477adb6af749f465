// Why the lemma that a step asks for is always true.
part of classroom

proof fn multiple_at(f: [Group], range: Range, divisor: Int, p: Point) {
  require is_always_multiple(f, range, divisor), p.is_in(range)
  claim divides(divisor, groups.total(f, p.start, p.n))
}

// The rest is the difference of two multiples.
proof fn Step.leaves_multiples(self, f: [Group], next: [Group], range: Range, divisor: Int) {
  require @is_for(f, next, range.stride(), divisor), is_always_multiple(f, range, divisor)
  require every p: Point {
    groups.total(next, p.start, p.n) == groups.total(f, p.start, p.n + range.stride())
  }

  claim is_always_multiple(@rest, range, divisor)

  prove every p: Point {
    if p.is_in(range) { divides(divisor, groups.total(@rest, p.start, p.n)) }
  } by {
    // This is f(n).
    multiple_at(f, range, divisor, p)

    // This is f(n + stride), whose n is in the range too.
    multiple_at(f, range, divisor, Point { start: p.start, n: p.n + range.stride() })
  }
}

proof fn Step.needs_no_lemma(self, f: [Group], next: [Group], stride: Stride, divisor: Divisor) {
  require @is_for(f, next, stride, divisor.value())
  claim if @common == divisor { divides_coefficients(divisor.value(), @rest) }
  claim if divides_coefficients(0, @rest) { @common == divisor }

  whole = Whole { value: divisor.value() }
  common = Whole { value: @common.value() }
  prove divides(common.value, divisor.value())
  prove divides(whole.value, @common.value()) == divides_coefficients(whole.value, @rest)
  @common.equals_by_value(divisor)
}

// Here `common` is the greatest common divisor of `factor` and `common * divisor`.
proof fn factor_cancels(factor: Int, number: Int, common: Int, divisor: Int, x: Int, y: Int) {
  require common > 0, common == factor * x + common * divisor * y
  require divides(common * divisor, factor * number)
  claim divides(divisor, number)

  quotient = cofactor(common * divisor, factor * number)
  prove number == divisor * (quotient * x + number * y)
}

// Why the recurrence holds. Each root r stands for the step that turns a sequence f(n) into
// f(n + stride) - r f(n). The *residue* is what's left after the steps of all the roots. It's the
// difference between the recurrence's two sides, and it's 0 for each term that the roots cover.
part of recurrence

spec fn residue(roots: [Integer], stride: Stride, formula: Formula, k: Int, n: Int) -> Int {
  last = roots.last() else return formula.at(n, k)
  others = roots[..roots.size - 1]
  residue(others, stride, formula, k, n + stride)
    - last.value() * residue(others, stride, formula, k, n)
}

// The residue of the single term `n^degree * base^(n - start)`.
spec fn unit_residue(
  roots: [Integer],
  stride: Stride,
  degree: Int,
  base: Int,
  start: Int,
  n: Int,
) -> Int {
  last = roots.last() else return unit_at(degree, base, start, n)
  others = roots[..roots.size - 1]
  unit_residue(others, stride, degree, base, start, n + stride)
    - last.value() * unit_residue(others, stride, degree, base, start, n)
}

spec fn next(p: Point, stride: Stride) -> Point { Point { start: p.start, n: p.n + stride } }

// The values from `n` on, each times one of the characteristic polynomial's first `count`
// coefficients.
spec fn combination(
  roots: [Integer],
  stride: Stride,
  formula: Formula,
  k: Int,
  n: Int,
  count: Int,
) -> Int {
  if count <= 0 { return 0 }
  combination(roots, stride, formula, k, n, count - 1)
    + coefficient(roots, count - 1) * formula.at(n + stride * (count - 1), k)
}

proof fn combination_of_one_more_root(
  roots: [Integer],
  stride: Stride,
  formula: Formula,
  k: Int,
  n: Int,
  count: Int,
) {
  require roots.size > 0, count >= 0
  decreases count

  spec others = roots[..roots.size - 1]
  claim combination(roots, stride, formula, k, n, count)
    == combination(others, stride, formula, k, n + stride, count - 1)
      - roots[roots.size - 1].value() * combination(others, stride, formula, k, n, count)

  if count > 0 {
    combination_of_one_more_root(roots, stride, formula, k, n, count - 1)
  }
}

proof fn residue_by_coefficients(
  roots: [Integer],
  stride: Stride,
  formula: Formula,
  k: Int,
  n: Int,
) {
  decreases roots.size
  claim residue(roots, stride, formula, k, n)
    == combination(roots, stride, formula, k, n, roots.size + 1)

  if roots.size > 0 {
    residue_by_coefficients(roots[..roots.size - 1], stride, formula, k, n)
    residue_by_coefficients(roots[..roots.size - 1], stride, formula, k, n + stride)
    combination_of_one_more_root(roots, stride, formula, k, n, roots.size + 1)
  }
}

proof fn weights_are_coefficients(
  recurrence: Recurrence,
  formula: Formula,
  k: Int,
  n: Int,
  count: Int,
) {
  require 0 <= count <= recurrence.weights.size
  decreases count
  claim range_list(0, count)
      .sum(i => recurrence.weights[i].value() * formula.at(n + recurrence.stride * i, k))
    == -combination(recurrence.roots, recurrence.stride, formula, k, n, count)

  if count > 0 {
    weights_are_coefficients(recurrence, formula, k, n, count - 1)
  }
}

spec fn total_residue(roots: [Integer], stride: Stride, sum: [Term], start: Int, n: Int) -> Int {
  sum.sum(
    term => term.coefficient.value()
      * unit_residue(roots, stride, term.degree, term.base.value(), start, n)
  )
}

proof fn total_residue_of_one_more_root(
  roots: [Integer],
  stride: Stride,
  sum: [Term],
  start: Int,
  n: Int,
) {
  require roots.size > 0
  decreases sum.size

  spec others = roots[..roots.size - 1]
  claim total_residue(roots, stride, sum, start, n)
    == total_residue(others, stride, sum, start, n + stride)
      - roots[roots.size - 1].value() * total_residue(others, stride, sum, start, n)

  if sum.size > 0 {
    total_residue_of_one_more_root(roots, stride, sum[..sum.size - 1], start, n)
  }
}

proof fn residue_of_sum(
  roots: [Integer],
  stride: Stride,
  formula: Formula,
  k: Int,
  sum: [Term],
  p: Point,
) {
  require is_expansion(sum, formula, p.start, k)
  decreases roots.size
  claim residue(roots, stride, formula, k, p.n) == total_residue(roots, stride, sum, p.start, p.n)

  if roots.size > 0 {
    residue_of_sum(roots[..roots.size - 1], stride, formula, k, sum, p)
    residue_of_sum(roots[..roots.size - 1], stride, formula, k, sum, next(p, stride))
    total_residue_of_one_more_root(roots, stride, sum, p.start, p.n)
  }
}

// The residue of a plain power grows as the power does.
proof fn power_stays_geometric(roots: [Integer], stride: Stride, base: Int, p: Point) {
  decreases roots.size
  claim unit_residue(roots, stride, 0, base, p.start, p.n + stride)
    == power(base, stride) * unit_residue(roots, stride, 0, base, p.start, p.n)

  if roots.size > 0 {
    power_stays_geometric(roots[..roots.size - 1], stride, base, p)
    power_stays_geometric(roots[..roots.size - 1], stride, base, next(p, stride))
  }
}

// The sum of the residues that leave out one of the first `count` roots.
spec fn leaving_one_out(
  roots: [Integer],
  stride: Stride,
  degree: Int,
  base: Int,
  start: Int,
  n: Int,
  count: Int,
) -> Int {
  if count <= 0 or count > roots.size { return 0 }
  leaving_one_out(roots, stride, degree, base, start, n, count - 1)
    + unit_residue(roots.without(count - 1), stride, degree, base, start, n)
}

proof fn leaving_one_out_of_one_more_root(
  roots: [Integer],
  stride: Stride,
  degree: Int,
  base: Int,
  start: Int,
  n: Int,
  count: Int,
) {
  require 0 <= count < roots.size
  decreases count

  spec others = roots[..roots.size - 1]
  claim leaving_one_out(roots, stride, degree, base, start, n, count)
    == leaving_one_out(others, stride, degree, base, start, n + stride, count)
      - roots[roots.size - 1].value() * leaving_one_out(
        others, stride, degree, base, start, n, count,
      )

  if count > 0 {
    leaving_one_out_of_one_more_root(roots, stride, degree, base, start, n, count - 1)
    prove roots.without(count - 1)[..roots.size - 2] == others.without(count - 1)
  }
}

// The product rule, which gives the residue of `n * g(n)` from residues of `g(n)`.
proof fn product_rule(
  roots: [Integer],
  stride: Stride,
  degree: Int,
  base: Int,
  start: Int,
  n: Int,
) {
  require degree >= 0
  decreases roots.size
  claim unit_residue(roots, stride, degree + 1, base, start, n)
    == n * unit_residue(roots, stride, degree, base, start, n)
      + stride * leaving_one_out(roots, stride, degree, base, start, n + stride, roots.size)

  if roots.size > 0 {
    others = roots[..roots.size - 1]
    product_rule(others, stride, degree, base, start, n)
    product_rule(others, stride, degree, base, start, n + stride)
    leaving_one_out_of_one_more_root(roots, stride, degree, base, start, n + stride, others.size)
  }
}

proof fn unit_vanishes(roots: [Integer], stride: Stride, degree: Int, base: Int, p: Point) {
  require 0 <= degree < multiplicity(roots, power(base, stride))
  decreases roots.size + degree
  claim unit_residue(roots, stride, degree, base, p.start, p.n) == 0

  others = roots[..roots.size - 1]
  if degree > 0 {
    unit_vanishes(roots, stride, degree - 1, base, p)
    prove every i in 0..roots.size {
      unit_residue(roots.without(i), stride, degree - 1, base, p.start, p.n + stride) == 0
    } by {
      unit_vanishes(roots.without(i), stride, degree - 1, base, next(p, stride))
    }

    product_rule(roots, stride, degree - 1, base, p.start, p.n)
  } else if roots[others.size].value() == power(base, stride) {
    power_stays_geometric(others, stride, base, p)
  } else {
    unit_vanishes(others, stride, 0, base, p)
    unit_vanishes(others, stride, 0, base, next(p, stride))
  }
}

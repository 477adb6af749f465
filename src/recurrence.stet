// Constructs an integer recurrence that a sum of terms obeys.
part proofs/recurrence

import big { Integer, power }
import ./expansion { is_expansion }
import ./formula { Formula }
import ./range { Stride }
import ./terms { Point, Term, total, unit_at }

// Stands for `f(n + stride * order) = weights[0] f(n) + weights[1] f(n + stride) + …`. Its
// characteristic polynomial, `x^order - weights[0] - weights[1] x - …`, is the product of
// `x - root` over `roots`.
pub type Recurrence {
  pub readonly stride: Stride,
  pub readonly roots: List<Integer>,
  pub readonly weights: List<Integer>,
}
  claim @weights.size == @roots.size
  claim every i, weight in @weights { weight.value() == -coefficient(@roots, i) }

// The coefficient of `x^i` in the product of `x - root` over `roots`.
spec fn coefficient(roots: [Integer], i: Int) -> Int {
  claim if i < 0 or i > roots.size { result == 0 }
  claim if i == roots.size { result == 1 }

  last = roots.last() else return if i == 0 { 1 } else { 0 }
  others = roots[..roots.size - 1]
  coefficient(others, i - 1) - last.value() * coefficient(others, i)
}

// Whether the formula's values from `n` to `n + stride * order` satisfy the recurrence.
pub spec fn Recurrence.holds_at(self, formula: Formula, n: Int, k: Int) -> Bool {
  formula.at(n + @stride * @weights.size, k)
    == range_list(0, @weights.size).sum(i => @weights[i].value() * formula.at(n + @stride * i, k))
}

pub spec fn Recurrence.holds_from(self, formula: Formula, start: Int, k: Int) -> Bool {
  every p: Point {
    if p.start == start { @holds_at(formula, p.n, k) }
  }
}

// Whether each term's base, to the power `stride`, is a root more times than the term's degree.
pub spec fn covers(roots: [Integer], stride: Int, sum: [Term]) -> Bool {
  every term in sum {
    multiplicity(roots, power(term.base.value(), stride)) > term.degree
  }
}

spec fn multiplicity(roots: [Integer], number: Int) -> Int {
  roots.count(root => root.value() == number)
}

// Returns a recurrence that these terms obey, whatever their coefficients are.
pub fn Recurrence.for_terms(sum: [Term], stride: Stride = 1) -> Recurrence {
  claim result.stride == stride and covers(result.roots, stride, sum)
  claim result.weights.size == order_for(sum, stride)

  factors = factors_for(sum, stride)
  var roots = List<Integer>()
  for i, factor in factors {
    invariant roots.size == factors[..i].sum(done => done.degree + 1)
    invariant every done in factors[..i] { multiplicity(roots, done.root.value()) > done.degree }

    roots.grow_by(factor.degree + 1, factor.root)
  }

  with_roots(roots, stride)
}

// How many starting values that recurrence needs. It's quick to find, however large it is.
pub fn order_for(sum: [Term], stride: Stride) -> i128 {
  factors_for(sum, stride).sum(factor => i128(factor.degree) + 1)
}

// Stands for `(x - root)^(degree + 1)`, in the characteristic polynomial.
data Factor { root: Integer, degree: Size }

// Returns one factor for each root, with the highest degree of the terms that have that root.
fn factors_for(sum: [Term], stride: Stride) -> List<Factor> {
  claim every term in sum { has_factor_for(result, term, stride) }

  var factors = List<Factor>()
  for term in sum {
    root = term.base.pow(stride)
    match factors.find_where(factor => factor.root == root) {
      some(at) => factors[at].degree = max(factors[at].degree, term.degree)
      none => factors.push(Factor { root, degree: term.degree })
    }
  }

  factors
}

spec fn has_factor_for(factors: [Factor], term: Term, stride: Int) -> Bool {
  any factor in factors {
    factor.root.value() == power(term.base.value(), stride) and factor.degree >= term.degree
  }
}

fn with_roots(take roots: List<Integer>, stride: Stride) -> Recurrence {
  claim result.roots == roots and result.stride == stride

  var characteristic: List<Integer> = [Integer.from_int(1)]
  for done, root in roots {
    invariant characteristic.size == done + 1
    invariant every i, c in characteristic { c.value() == coefficient(roots[..done], i) }

    // Multiplies by `x - root`.
    var next: List<Integer> = [Integer.from_int(0)]
    next.extend(characteristic)
    for i, c in characteristic { next[i] = next[i].sub(root.mul(c)) }
    characteristic = next
  }

  weights = characteristic[..roots.size].map(c => c.neg())
  Recurrence { stride, roots, weights }
}

// A formula obeys any recurrence that covers its terms.
pub proof fn Recurrence.is_obeyed_from(self, formula: Formula, start: Int, k: Int, sum: [Term]) {
  require is_expansion(sum, formula, start, k), covers(@roots, @stride, sum)
  claim @holds_from(formula, start, k)

  prove every p: Point {
    if p.start == start { @holds_at(formula, p.n, k) }
  } by {
    @is_obeyed_at(formula, k, sum, p)
  }
}

pub proof fn Recurrence.holds_at_point(self, formula: Formula, k: Int, p: Point) {
  require @holds_from(formula, p.start, k)
  claim @holds_at(formula, p.n, k)
}

proof fn Recurrence.is_obeyed_at(self, formula: Formula, k: Int, sum: [Term], p: Point) {
  require is_expansion(sum, formula, p.start, k), covers(@roots, @stride, sum)
  claim @holds_at(formula, p.n, k)

  residue_of_sum(@roots, @stride, formula, k, sum, p)
  prove every term in sum {
    unit_residue(@roots, @stride, term.degree, term.base.value(), p.start, p.n) == 0
  } by {
    unit_vanishes(@roots, @stride, term.degree, term.base.value(), p)
  }

  prove residue(@roots, @stride, formula, k, p.n) == 0
  residue_by_coefficients(@roots, @stride, formula, k, p.n)
  weights_are_coefficients(self, formula, k, p.n, @roots.size)
}

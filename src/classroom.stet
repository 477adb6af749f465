// Finds the proof that a pupil would write: induction from one base case, with a lemma if the step
// needs one.
part proofs/classroom

import big { Integer, power }
import ./divisibility { Divisor, Whole, cofactor, divide, divides }
import ./groups { Group, advance_to, divides_coefficients, number_count }
import ./notation
import ./range { Range, Stride }
import ./terms { Point, Term, total }

// No pupil could use a proof that has more.
pub const max_lemmas = 20

// A proof that `divisor` divides f(n), which is `sum`, for every n in the range. Its step writes
// f(n + stride), which is `next`, as `multiplier * f(n) + rest`.
pub data Proof {
  divisor: Divisor,
  sum: List<Term>,
  first_value: Integer,
  next: List<Term>,
  multiplier: Integer,
  rest: List<Term>,
  ending: Ending,
}

// Why the divisor divides the rest.
pub type Ending =
  // The rest is the divisor times these terms.
  | direct(quotient: List<Term>)
  // The rest is `factor` times the lemma's sum, and `factor` times the lemma's divisor is `share`
  // times this proof's.
  | by_lemma(lemma: Proof, factor: Integer, share: Integer)

pub spec fn Proof.lemma_count(self) -> Int {
  if @ending is :by_lemma(lemma, _, _) { 1 + lemma.lemma_count() } else { 0 }
}

// Whether each line of the proof, and of its lemmas, is true for every n in the range.
pub spec fn Proof.is_sound(self, range: Range) -> Bool {
  start = range.start.value()
  @first_value.value() == total(@sum, start, start)
    and divides(@divisor.value(), @first_value.value())
    and (every p: Point {
      if p.start == start { @is_step_true_at(p, range.stride()) }
    })
    and match @ending {
      :direct(_) => true
      :by_lemma(lemma, _, _) => lemma.is_sound(range)
    }
}

pub spec fn Proof.is_step_true_at(self, p: Point, stride: Int) -> Bool {
  rest = total(@rest, p.start, p.n)
  total(@sum, p.start, p.n + stride) == total(@next, p.start, p.n)
    and total(@next, p.start, p.n) == @multiplier.value() * total(@sum, p.start, p.n) + rest
    and @ending.explains(rest, @divisor.value(), p)
}

pub spec fn Ending.explains(self, rest: Int, divisor: Int, p: Point) -> Bool {
  match self {
    :direct(quotient) => rest == divisor * total(quotient, p.start, p.n)
    :by_lemma(lemma, factor, share) => rest == factor.value() * total(lemma.sum, p.start, p.n)
      and factor.value() * lemma.divisor.value() == divisor * share.value()
  }
}

// True lines are enough: together they show that the value at any n in the range is a multiple.
pub proof fn Proof.shows_a_multiple(self, range: Range, n: Int) {
  spec start = range.start.value()

  require @is_sound(range), range.has(n)
  decreases n - start

  claim divides(@divisor.value(), total(@sum, start, n))

  if n > start {
    earlier = Point { start, n: n - range.stride() }
    @shows_a_multiple(range, earlier.n)
    prove @is_step_true_at(earlier, range.stride())
    if @ending is :by_lemma(lemma, _, _) { lemma.shows_a_multiple(range, earlier.n) }
  }
}

// Returns the proof for a true claim about a sum that has some terms, or none if it would need more
// than `max_lemmas`.
pub fn find(sum: [Term], range: Range, divisor: Divisor) -> Proof? {
  proved require not sum.is_empty()
  proved require every p: Point {
    if p.is_in(range) { divides(divisor.value(), total(sum, p.start, p.n)) }
  }

  claim terminates
  claim if result is some(found) {
    found.is_sound(range) and found.divisor == divisor and found.lemma_count() <= max_lemmas
  }

  claim every p: Point {
    if result is some(found) { total(found.sum, p.start, p.n) == total(sum, p.start, p.n) }
  }

  // Each lemma is shorter than the proof that needs it, so a short sum always gets its proof.
  claim if result is none { number_count(groups.from_terms(sum)) > max_lemmas }

  proof_for(groups.from_terms(sum), range, divisor, max_lemmas)
}

spec fn is_always_multiple(f: [Group], range: Range, divisor: Int) -> Bool {
  every p: Point {
    if p.is_in(range) { divides(divisor, groups.total(f, p.start, p.n)) }
  }
}

fn proof_for(f: [Group], range: Range, divisor: Divisor, lemmas_left: Size) -> Proof? {
  proved require not f.is_empty(), is_always_multiple(f, range, divisor.value())
  decreases (number_count(f), 0)
  claim match result {
    some(found) =>
      found.is_sound(range) and found.divisor == divisor and found.lemma_count() <= lemmas_left
    none => number_count(f) > lemmas_left
  }

  claim every p: Point {
    if result is some(found) {
      total(found.sum, p.start, p.n) == groups.total(f, p.start, p.n)
    }
  }

  stride = range.stride()
  next = groups.advanced(f, stride)
  step = best_step(f, next, stride, divisor)
  proof step.leaves_multiples(f, next, range, divisor.value())
  proof step.needs_no_lemma(f, next, stride, divisor)
  ending: Ending = if step.common == divisor {
    :direct(groups.to_terms(groups.divided(step.rest, divisor)))
  } else {
    try lemma_for(step.rest, range, divisor, lemmas_left)
  }

  sum = groups.to_terms(f)
  Proof {
    divisor,
    first_value: terms.nth_value(sum, range, 0),
    sum,
    next: groups.to_terms(next),
    multiplier: step.base.pow(stride),
    rest: groups.to_terms(step.rest),
    ending,
  }
}

// The multiplier is `base^stride`. `common` is the greatest common divisor of the proof's divisor
// and the rest's coefficients. The larger it is, the less is left for a lemma.
data Step { base: Integer, rest: List<Group>, common: Divisor }

spec fn Step.is_for(self, f: [Group], next: [Group], stride: Stride, divisor: Int) -> Bool {
  number_count(@rest) < number_count(f)
    and (every p: Point {
      groups.total(next, p.start, p.n)
        == power(@base.value(), stride) * groups.total(f, p.start, p.n)
          + groups.total(@rest, p.start, p.n)
    })
    and every d: Whole {
      divides(d.value, @common.value())
        == (divides(d.value, divisor) and divides_coefficients(d.value, @rest))
    }
}

fn best_step(f: [Group], next: [Group], stride: Stride, divisor: Divisor) -> Step {
  proved require not f.is_empty(), advance_to(f, next, stride)
  claim result.is_for(f, next, stride, divisor.value())

  var best = step_with(f[0].base, f, next, stride, divisor)
  for group in f[1..] {
    step = step_with(group.base, f, next, stride, divisor)
    if step.is_better_than(best) { best = step }
  }

  best
}

fn step_with(base: Integer, f: [Group], next: [Group], stride: Stride, divisor: Divisor) -> Step {
  proved require f.any(group => group.base == base), advance_to(f, next, stride)
  claim result.is_for(f, next, stride, divisor.value())

  rest = groups.rest_of(next, base, stride, f)
  common = groups.gcd_with(divisor, rest)
  Step { base, rest, common }
}

fn Step.is_better_than(self, other: Step) -> Bool {
  if @common == other.common { return notation.is_base_before(@base, other.base) }

  @common.compare(other.common) > 0
}

// Takes the common factor out of the rest, and proves that what's left is a multiple of the part of
// the divisor that the factor lacks.
fn lemma_for(rest: [Group], range: Range, divisor: Divisor, lemmas_left: Size) -> Ending? {
  proved require not divides_coefficients(0, rest)
  proved require is_always_multiple(rest, range, divisor.value())
  decreases (number_count(rest), 1)
  claim match result {
    some(ending) => ending is :by_lemma(lemma, _, _)
      and lemma.is_sound(range)
      and lemma.lemma_count() < lemmas_left
    none => number_count(rest) >= lemmas_left
  }

  claim every p: Point {
    if result is some(ending) {
      ending.explains(groups.total(rest, p.start, p.n), divisor.value(), p)
    }
  }

  if lemmas_left == 0 { return none }
  Factored { factor, g } = factored(rest, range.start)
  bezout = divisibility.extended_gcd(factor, divisor)
  common: Divisor = copy bezout.gcd
  proof {
    itself = Whole { value: common.value() }
    prove divides(itself.value, factor.value()) and divides(itself.value, divisor.value())
  }

  lemma_divisor: Divisor = divide(divisor, common).quotient
  share = divide(factor, common).quotient
  prove every p: Point {
    if p.is_in(range) {
      divides(lemma_divisor.value(), groups.total(g, p.start, p.n))
    }
  } by {
    factor_cancels(
      factor.value(),
      groups.total(g, p.start, p.n),
      common.value(),
      lemma_divisor.value(),
      bezout.x.value(),
      bezout.y.value(),
    )
  }

  :by_lemma(try proof_for(g, range, lemma_divisor, lemmas_left - 1), factor, share)
}

// Stands for `factor * g`.
data Factored { factor: Integer, g: List<Group> }

// Takes out the coefficients' greatest common divisor, signed so that g doesn't start with a minus.
fn factored(rest: [Group], start: Integer) -> Factored {
  proved require not divides_coefficients(0, rest)
  claim not result.g.is_empty() and number_count(result.g) == number_count(rest)
  claim every p: Point {
    groups.total(rest, p.start, p.n) == result.factor.value() * groups.total(result.g, p.start, p.n)
  }

  gcd = groups.gcd_with(Integer.from_int(0), rest)
  g = groups.divided(rest, gcd)
  if notation.starts_with_minus(groups.to_terms(g), start) {
    Factored { factor: gcd.neg(), g: groups.negated(g) }
  } else {
    Factored { factor: gcd, g }
  }
}

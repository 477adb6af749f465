// Finds the proof that a pupil would write: induction from one base case, with a lemma if the step
// needs one.
import big { Integer }
import ./divisibility { Divisor, divide }
import ./groups { Group }
import ./notation
import ./terms { Term }

// A proof that `divisor` divides f(n), which is `sum`, for every n in the range. Its step writes
// f(n+1), which is `next`, as `multiplier * f(n) + rest`.
pub data Proof {
  divisor: Divisor,
  sum: List<Term>,
  first_value: Integer,
  next: List<Term>,
  multiplier: Integer,
  rest: List<Term>,
  ending: Ending,
}

// Why the divisor divides the rest.
pub type Ending =
  // The rest is the divisor times these terms.
  | direct(quotient: List<Term>)
  // The rest is `factor` times the lemma's sum, and `factor` times the lemma's divisor is `share`
  // times this proof's.
  | by_lemma(lemma: Proof, factor: Integer, share: Integer)

// How many lemmas the proof rests on, counting its lemma's own.
pub fn Proof.lemma_count(self) -> Int {
  if @ending is :by_lemma(lemma, _, _) { lemma.lemma_count() + 1 } else { 0 }
}

// Returns the proof for a sum that has some terms, and that's always a multiple of `divisor`.
pub fn find(sum: [Term], start: Integer, divisor: Divisor) -> Proof {
  proof_for(groups.from_terms(sum), start, divisor)
}

fn proof_for(f: [Group], start: Integer, divisor: Divisor) -> Proof {
  sum = groups.to_terms(f)
  next = groups.advanced(f)
  step = best_step(f, next, divisor)
  Proof {
    divisor,
    first_value: terms.first_values(sum, start, 1)[0],
    sum,
    next: groups.to_terms(next),
    multiplier: step.multiplier,
    rest: groups.to_terms(step.rest),
    ending: if step.common == divisor {
      :direct(groups.to_terms(groups.divided(step.rest, divisor)))
    } else {
      lemma_for(step.rest, start, divisor)
    },
  }
}

// `common` is the greatest common divisor of the proof's divisor and the rest's coefficients. The
// larger it is, the less is left for a lemma.
data Step { multiplier: Integer, rest: List<Group>, common: Divisor }

fn best_step(f: [Group], next: [Group], divisor: Divisor) -> Step {
  var best = step_with(f[0].base, f, next, divisor)
  for group in f[1..] {
    step = step_with(group.base, f, next, divisor)
    if step.is_better_than(best) { best = step }
  }

  best
}

fn step_with(multiplier: Integer, f: [Group], next: [Group], divisor: Divisor) -> Step {
  rest = groups.remainder(next, multiplier, f)
  common = groups.gcd_with(divisor, rest) else panic("a Divisor isn't 0")
  Step { multiplier, rest, common }
}

fn Step.is_better_than(self, other: Step) -> Bool {
  if @common == other.common {
    return notation.is_base_before(@multiplier, other.multiplier)
  }

  @common.compare(other.common) > 0
}

// Takes the common factor out of the rest, and proves that what's left is a multiple of the part of
// the divisor that the factor lacks.
fn lemma_for(rest: [Group], start: Integer, divisor: Divisor) -> Ending {
  size = groups.gcd_with(Integer.from_int(0), rest) else panic("a rest of 0 needs no lemma")
  var factor: Integer = size, g = groups.divided(rest, size)
  if notation.starts_with_minus(groups.to_terms(g), start) {
    factor = factor.neg()
    g = groups.negated(g)
  }

  common: Divisor = divisibility.extended_gcd(factor, divisor).gcd
  lemma = proof_for(g, start, divide(divisor, common).quotient)
  :by_lemma(lemma, factor, divide(factor, common).quotient)
}

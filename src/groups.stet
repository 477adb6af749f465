// A sum whose terms are grouped by their base, which is the form in which n + 1 is quick to put in.
import big { Integer }
import ./divisibility { Divisor }
import ./polynomial
import ./terms { Term }

// Stands for a polynomial in n times `base^(n - start)`, with `start` as in a Term.
pub data Group { base: Integer, coefficients: List<Integer> }

pub fn from_terms(sum: [Term]) -> List<Group> {
  var groups = List<Group>()
  for term in sum {
    at = groups.find_where(group => group.base == term.base) else groups.size
    if at == groups.size { groups.push(Group { base: term.base, coefficients: [] }) }
    polynomial.add_term(edit groups[at].coefficients, term.coefficient, term.degree)
  }

  groups
}

// Leaves out the terms that are 0.
pub fn to_terms(groups: [Group]) -> List<Term> {
  var sum = List<Term>()
  for group in groups {
    for degree, coefficient in group.coefficients {
      sum.append(terms.single(coefficient, degree, group.base))
    }
  }

  sum
}

// Puts n + 1 in place of n.
pub fn advanced(groups: [Group]) -> List<Group> {
  groups.map(group => Group {
    base: group.base,
    coefficients: polynomial.scaled(polynomial.advanced(group.coefficients), group.base),
  })
}

// Returns `next - multiplier * groups`, where `next` is `advanced(groups)`. A group that cancels is
// dropped.
pub fn remainder(next: [Group], multiplier: Integer, groups: [Group]) -> List<Group> {
  var rest = List<Group>()
  for i, group in groups {
    coefficients = polynomial.minus_multiple(next[i].coefficients, multiplier, group.coefficients)
    if not coefficients.is_empty() { rest.push(Group { base: group.base, coefficients }) }
  }

  rest
}

pub fn negated(groups: [Group]) -> List<Group> {
  minus_one = Integer.from_int(-1)
  groups.map(group => Group {
    base: group.base,
    coefficients: polynomial.scaled(group.coefficients, minus_one),
  })
}

// Divides by a number that divides each coefficient.
pub fn divided(groups: [Group], divisor: Divisor) -> List<Group> {
  groups.map(group => Group {
    base: group.base,
    coefficients: polynomial.divided(group.coefficients, divisor),
  })
}

// The greatest common divisor of `number` and all the coefficients, or none if they're all 0.
pub fn gcd_with(number: Integer, groups: [Group]) -> Divisor? {
  var numbers: List<Integer> = [number]
  for group in groups { numbers.extend(group.coefficients) }
  divisibility.gcd_of(numbers)
}

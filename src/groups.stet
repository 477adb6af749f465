// A sum whose terms are grouped by their base. In this form it's quick to take a step, by putting
// n + 1 or n + 2 in place of n.
import big { Integer, power }
import ./divisibility { Divisor, Whole, divides }
import ./polynomial { value_at }
import ./range { Stride }
import ./terms { Point, Term }

// Stands for a polynomial in n times `base^(n - start)`, with `start` as in a Term.
pub data Group { base: Integer, coefficients: List<Integer> }

pub spec fn Group.at(self, start: Int, n: Int) -> Int {
  value_at(@coefficients, n) * power(@base.value(), n - start)
}

pub spec fn total(groups: [Group], start: Int, n: Int) -> Int {
  groups.sum(group => group.at(start, n))
}

// How many bases and coefficients there are. Each lemma has fewer than the proof that needs it.
pub spec fn number_count(groups: [Group]) -> Int {
  claim result >= 0

  groups.sum(group => 1 + group.coefficients.size)
}

pub spec fn divides_coefficients(divisor: Int, groups: [Group]) -> Bool {
  every group in groups {
    every c in group.coefficients { divides(divisor, c.value()) }
  }
}

pub fn from_terms(sum: [Term]) -> List<Group> {
  claim result.is_empty() == sum.is_empty()
  claim every p: Point {
    total(result, p.start, p.n) == terms.total(sum, p.start, p.n)
  }

  var groups = List<Group>()
  for term in sum { add_term(edit groups, term) }

  groups
}

fn add_term(edit groups: List<Group>, term: Term) {
  claim not groups.is_empty()
  claim every p: Point {
    total(groups, p.start, p.n) == total(old groups, p.start, p.n) + term.at(p.start, p.n)
  }

  at = groups.find_where(group => group.base == term.base) else groups.size
  if at == groups.size { groups.push(Group { base: term.base, coefficients: [] }) }
  spec before = groups
  polynomial.add_term(edit groups[at].coefficients, term.coefficient, term.degree)
  prove every p: Point {
    groups[at].at(p.start, p.n) == before[at].at(p.start, p.n) + term.at(p.start, p.n)
  }
}

// Leaves out the terms that are 0.
pub fn to_terms(groups: [Group]) -> List<Term> {
  claim every p: Point {
    terms.total(result, p.start, p.n) == total(groups, p.start, p.n)
  }

  var sum = List<Term>()
  for group in groups { sum.append(group.terms()) }

  sum
}

fn Group.terms(self) -> List<Term> {
  claim every p: Point { terms.total(result, p.start, p.n) == @at(p.start, p.n) }

  var sum = List<Term>()
  for degree, coefficient in @coefficients {
    invariant every p: Point {
      terms.total(sum, p.start, p.n)
        == value_at(@coefficients[..degree], p.n) * power(@base.value(), p.n - p.start)
    }

    sum.append(terms.single(coefficient, degree, @base))
  }

  sum
}

// Whether `next` has the same terms as this group, with the top one multiplied by `base^stride`.
pub spec fn Group.advances_to(self, next: Group, stride: Int) -> Bool {
  top = @coefficients.size - 1
  growth = power(@base.value(), stride)
  next.base == @base
    and next.coefficients.size == @coefficients.size
    and (top < 0 or next.coefficients[top].value() == growth * @coefficients[top].value())
}

pub spec fn advance_to(groups: [Group], next: [Group], stride: Int) -> Bool {
  next.size == groups.size and every i, group in groups { group.advances_to(next[i], stride) }
}

// Puts `n + stride` in place of n.
pub fn advanced(groups: [Group], stride: Stride) -> List<Group> {
  claim advance_to(groups, result, stride)
  claim every p: Point {
    total(result, p.start, p.n) == total(groups, p.start, p.n + stride)
  }

  groups.map(group => group.advanced(stride))
}

fn Group.advanced(self, stride: Stride) -> Group {
  claim @advances_to(result, stride)
  claim every p: Point { result.at(p.start, p.n) == @at(p.start, p.n + stride) } by {
    big.exponents_add(@base.value(), p.n - p.start, stride)
  }

  var shifted = polynomial.advanced(@coefficients)
  if stride == 2 { shifted = polynomial.advanced(shifted) }
  Group { base: @base, coefficients: polynomial.scaled(shifted, @base.pow(stride)) }
}

// Returns the rest of a classroom step, `next - base^stride * groups`. A group that cancels is
// dropped.
pub fn rest_of(next: [Group], base: Integer, stride: Stride, groups: [Group]) -> List<Group> {
  proved require advance_to(groups, next, stride)
  claim if groups.any(group => group.base == base) { number_count(result) < number_count(groups) }
  claim every p: Point {
    total(result, p.start, p.n)
      == total(next, p.start, p.n) - power(base.value(), stride) * total(groups, p.start, p.n)
  }

  multiplier = base.pow(stride)
  var rest = List<Group>()
  for i, group in groups {
    invariant number_count(rest) <= number_count(groups[..i])

    // The base's own group loses its top term, which is why the lemmas come to an end.
    invariant if groups[..i].any(done => done.base == base) {
      number_count(rest) < number_count(groups[..i])
    }

    invariant every p: Point {
      total(rest, p.start, p.n)
        == total(next[..i], p.start, p.n) - multiplier.value() * total(groups[..i], p.start, p.n)
    }

    left = group.rest_of(next[i], multiplier)
    if not left.coefficients.is_empty() { rest.push(left) }
  }

  rest
}

fn Group.rest_of(self, next: Group, multiplier: Integer) -> Group {
  proved require next.base == @base and next.coefficients.size == @coefficients.size
  claim result.coefficients.size <= @coefficients.size

  spec top = @coefficients.size - 1
  claim if top >= 0
      and next.coefficients[top].value() == multiplier.value() * @coefficients[top].value() {
    result.coefficients.size < @coefficients.size
  }

  claim every p: Point {
    result.at(p.start, p.n) == next.at(p.start, p.n) - multiplier.value() * @at(p.start, p.n)
  }

  Group {
    base: @base,
    coefficients: polynomial.minus_multiple(next.coefficients, multiplier, @coefficients),
  }
}

pub fn negated(groups: [Group]) -> List<Group> {
  claim result.size == groups.size and number_count(result) == number_count(groups)
  claim every p: Point { total(result, p.start, p.n) == -total(groups, p.start, p.n) }

  minus_one = Integer.from_int(-1)
  groups.map(group => Group {
    base: group.base,
    coefficients: polynomial.scaled(group.coefficients, minus_one),
  })
}

pub fn divided(groups: [Group], divisor: Divisor) -> List<Group> {
  proved require divides_coefficients(divisor.value(), groups)
  claim result.size == groups.size and number_count(result) == number_count(groups)
  claim every p: Point {
    total(groups, p.start, p.n) == divisor.value() * total(result, p.start, p.n)
  }

  var quotient = List<Group>()
  for i, group in groups {
    invariant every p: Point {
      total(groups[..i], p.start, p.n) == divisor.value() * total(quotient, p.start, p.n)
    }

    quotient.push(group.divided(divisor))
  }

  quotient
}

fn Group.divided(self, divisor: Divisor) -> Group {
  proved require every c in @coefficients { divides(divisor.value(), c.value()) }
  claim result.coefficients.size == @coefficients.size
  claim every p: Point {
    @at(p.start, p.n) == divisor.value() * result.at(p.start, p.n)
  }

  Group { base: @base, coefficients: polynomial.divided(@coefficients, divisor) }
}

// The greatest common divisor of `number` and all the coefficients, which is 0 if they all are.
pub fn gcd_with(number: Integer, groups: [Group]) -> Integer {
  claim result.value() >= 0
  claim every d: Whole {
    divides(d.value, result.value())
      == (divides(d.value, number.value()) and divides_coefficients(d.value, groups))
  }

  var numbers: List<Integer> = [number]
  for i, group in groups {
    invariant every d: Whole {
      (every each_number in numbers { divides(d.value, each_number.value()) })
        == (divides(d.value, number.value()) and divides_coefficients(d.value, groups[..i]))
    }

    numbers.extend(group.coefficients)
  }

  divisibility.gcd_of(numbers) else Integer.from_int(0)
}

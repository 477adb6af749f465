// A formula as the teacher wrote it, and what it means. The claims of the other modules are all
// stated in terms of `Formula.at`.
import big { Integer }

pub type Formula =
  | number(Integer)
  | n
  | k  // the unknown constant
  | negation(Formula)
  | sum(Formula, Formula)
  | difference(Formula, Formula)
  | product(Formula, Formula)
  | power(base: Formula, exponent: Formula)

// The formula's exact value. Anything to the power 0 is 1, including 0.
pub spec fn Formula.at(self, n: Int, k: Int) -> Int {
  match self {
    :number(number) => number.value()
    :n => n
    :k => k
    :negation(inner) => -inner.at(n, k)
    :sum(left, right) => left.at(n, k) + right.at(n, k)
    :difference(left, right) => left.at(n, k) - right.at(n, k)
    :product(left, right) => left.at(n, k) * right.at(n, k)
    :power(base, exponent) => big.power(base.at(n, k), exponent.at(n, k))
  }
}

// Whether no exponent is negative. Where one is, the value is a fraction, and `at` doesn't give it.
pub spec fn Formula.is_whole_at(self, n: Int, k: Int) -> Bool {
  match self {
    :number(_) | :n | :k => true
    :negation(inner) => inner.is_whole_at(n, k)
    :sum(left, right) | :difference(left, right) | :product(left, right) =>
      left.is_whole_at(n, k) and right.is_whole_at(n, k)
    :power(base, exponent) =>
      base.is_whole_at(n, k) and exponent.is_whole_at(n, k) and exponent.at(n, k) >= 0
  }
}

// Any values of n and k, however large.
pub spec data Letters { n: Int, k: Int }

// Whether k makes no difference, so that what holds for k = 0 holds for the formula as it stands.
pub spec fn Formula.ignores_k(self) -> Bool {
  every x: Letters {
    @at(x.n, x.k) == @at(x.n, 0) and @is_whole_at(x.n, x.k) == @is_whole_at(x.n, 0)
  }
}

// Returns true if `letter`, which is `:n` or `:k`, is written anywhere in the formula.
pub fn Formula.mentions(self, letter: Formula) -> Bool {
  claim every x: Letters {
    if letter is :k and not result {
      @at(x.n, x.k) == @at(x.n, 0) and @is_whole_at(x.n, x.k) == @is_whole_at(x.n, 0)
    }
  }

  match self {
    :number(_) => false
    :n | :k => self == letter
    :negation(inner) => inner.mentions(letter)
    :sum(left, right) | :difference(left, right) | :product(left, right) | :power(left, right) =>
      left.mentions(letter) or right.mentions(letter)
  }
}

// Whether the values for k = 0 and k = 1 settle the value for this k, as points on a line do.
pub spec fn Formula.is_linear_at(self, n: Int, k: Int) -> Bool {
  @at(n, k) == @at(n, 0) + (@at(n, 1) - @at(n, 0)) * k and @is_whole_at(n, k) == @is_whole_at(n, 0)
}

// Returns true if k is never multiplied by itself, and is in no power.
pub fn Formula.is_linear_in_k(self) -> Bool {
  claim every x: Letters {
    if result { @is_linear_at(x.n, x.k) }
  }

  match self {
    :number(_) | :n | :k => true
    :negation(inner) => inner.is_linear_in_k()
    :sum(left, right) | :difference(left, right) => left.is_linear_in_k() and right.is_linear_in_k()
    :product(left, right) => if right.mentions(:k) {
      right.is_linear_in_k() and not left.mentions(:k)
    } else {
      left.is_linear_in_k()
    }
    :power(_, _) => not @mentions(:k)
  }
}

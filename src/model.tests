// Small formulas for generated tests, and a plain way to work them out that uses none of the
// program's code.
import big { Integer }
import ./range { Parity }

pub type Start = Int where -3 <= it <= 3
pub type Small = Int where -6 <= it <= 9
pub type SmallDivisor = Int where 1 <= it <= 12
type Tiny = Int where 0 <= it <= 2

// Stands for `coefficient * (n + shift)^degree * base^(slope * (n - start) + offset)`.
pub data Piece {
  coefficient: Small,
  shift: Small,
  degree: Tiny,
  base: Small,
  slope: Tiny,
  offset: Tiny,
}

// A sum of pieces.
pub type Sample = List<Piece> where it.size <= 4

pub fn text_of(sample: [Piece], start: Int) -> Text {
  if sample.is_empty() { return "0" }
  sample
    .map(piece => {
      exponent = "{piece.slope}(n - {start}) + {piece.offset}"
      "{piece.coefficient}(n + {piece.shift})^{piece.degree} * ({piece.base})^({exponent})"
    })
    .join(" + ")
}

pub fn value_of(sample: [Piece], start: Int, n: Int) -> Integer {
  var sum = Integer.from_int(0)
  for piece in sample {
    var product = Integer.from_int(piece.coefficient)
    for _ in 0..piece.degree { product = product.mul_int(n + piece.shift) }
    for _ in 0..piece.slope * (n - start) + piece.offset { product = product.mul_int(piece.base) }
    sum = sum.add(product)
  }

  sum
}

// How many values the model looks at. The recurrence for two samples has an order of 24 at most.
pub const horizon = 30

pub fn is_multiple(value: Integer, divisor: Int) -> Bool {
  value.div_rem_truncated(Integer.from_int(divisor)) is some(division)
    and division.remainder.is_zero()
}

// The first numbers from `start` on that have the parity, found by trying each in turn.
pub fn first_numbers(start: Int, parity: Parity, count: Size = horizon) -> List<Int> {
  var numbers = List<Int>(), n = start
  while numbers.size < count {
    is_left_out = if n % 2 == 0 { parity is :odd } else { parity is :even }
    if not is_left_out { numbers.push(n) }
    n += 1
  }

  numbers
}

// What a command line and an answer say for each parity, and how far apart its numbers are.
pub fn option_for(parity: Parity) -> Text {
  if parity is :either { "" } else { " --{parity.name}" }
}

pub fn letter_for(parity: Parity) -> Text {
  if parity is :either { "n" } else { "{parity.name} n" }
}

pub fn gap_for(parity: Parity) -> Size {
  if parity is :either { 1 } else { 2 }
}

pub fn first_failure(sample: [Piece], start: Int, parity: Parity, divisor: Int) -> Int? {
  first_numbers(start, parity)
    .first_where(n => not is_multiple(value_of(sample, start, n), divisor))
}

// This is 0 if every value is.
pub fn largest_divisor(sample: [Piece], start: Int, parity: Parity) -> Integer {
  var gcd = big.Nat.zero()
  for n in first_numbers(start, parity) { gcd = gcd.gcd(value_of(sample, start, n).magnitude) }
  gcd.to_integer()
}

// Returns the pieces of `fixed + k * per_k`.
fn with_constant(fixed: [Piece], per_k: [Piece], k: Int) -> List<Piece> {
  var pieces = copy fixed
  for _ in 0..k { pieces.extend(per_k) }
  pieces
}

// Returns each k below the divisor that makes the claim true.
pub fn constants(
  fixed: [Piece],
  per_k: [Piece],
  start: Int,
  parity: Parity,
  divisor: Int,
) -> List<Int> {
  List
    .filled_by(divisor, k => k)
    .filter(k => first_failure(with_constant(fixed, per_k, k), start, parity, divisor) is none)
}

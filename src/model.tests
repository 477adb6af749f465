// Small formulas for generated tests, and a plain way to work them out that uses none of the
// program's code.
import big { Integer }

pub type Start = Int where -3 <= it <= 3
pub type Small = Int where -6 <= it <= 9
type Tiny = Int where 0 <= it <= 2

// Stands for `coefficient * (n + shift)^degree * base^(slope * (n - start) + offset)`.
pub data Piece {
  coefficient: Small,
  shift: Small,
  degree: Tiny,
  base: Small,
  slope: Tiny,
  offset: Tiny,
}

// A sum of pieces.
pub type Sample = List<Piece> where it.size <= 4

pub fn text_of(sample: [Piece], start: Int) -> Text {
  if sample.is_empty() { return "0" }
  sample
    .map(piece => {
      exponent = "{piece.slope}(n - {start}) + {piece.offset}"
      "{piece.coefficient}(n + {piece.shift})^{piece.degree} * ({piece.base})^({exponent})"
    })
    .join(" + ")
}

pub fn value_of(sample: [Piece], start: Int, n: Int) -> Integer {
  var sum = Integer.from_int(0)
  for piece in sample {
    var product = Integer.from_int(piece.coefficient)
    for _ in 0..piece.degree { product = product.mul_int(n + piece.shift) }
    for _ in 0..piece.slope * (n - start) + piece.offset { product = product.mul_int(piece.base) }
    sum = sum.add(product)
  }

  sum
}

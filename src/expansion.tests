import ./model { Sample, Start }
import ./parser

// Reads a formula and multiplies it out. The other modules' tests use this too.
pub fn terms_of(text: Str, start: Int, k: Int = 0) -> List<Term> {
  expand(parser.parse(text), Integer.from_int(start), Integer.from_int(k))
}

// Returns each term's coefficient, degree and base.
fn expanded(text: Str, start: Int = 0) -> Text {
  terms_of(text, start, k: 7).map(term => "{term.coefficient} {term.degree} {term.base}").join(", ")
}

test "a formula is multiplied out" {
  expect expanded("4^n + 15n - k") == "1 0 4, 15 1 1, -7 0 1"
  expect expanded("3^(2n+2)") == "9 0 9"
  expect expanded("(2^n + n)^2") == "1 0 4, 2 1 2, 1 2 1"
  expect expanded("2^n * 3^n - 6^n") == ""
  expect expanded("(n - n)^n + 0^0") == "1 0 0, 1 0 1"
}

test "exponents count from the first n" {
  expect expanded("10^(2n-1)", start: 1) == "10 0 100"
  expect expanded("2^(n+3)", start: -3) == "1 0 2"
}

test "what isn't made of polynomials and powers of whole numbers is refused" {
  expect expanded("n^n") fails Unsupported.n_in_base_and_exponent
  expect expanded("(2^n)^n") fails Unsupported.n_in_base_and_exponent
  expect expanded("2^n^2") fails Unsupported.nonlinear_exponent
  expect expanded("2^2^n") fails Unsupported.nonlinear_exponent
  expect expanded("2^(5-n)") fails Unsupported.shrinking_exponent
  expect expanded("2^(n-1)") fails Unsupported.negative_exponent
  expect expanded("n^-1") fails Unsupported.negative_exponent
  expect expanded("9^9^99") fails TooLarge {}
}

test "each part has to be acceptable by itself" {
  expect expanded(each("n^n - n^n", "0 * n^n", "(n^n)^0")) fails Unsupported.n_in_base_and_exponent
}

test "an exponent, its growth or a degree is refused only above 2^56" {
  expect expanded("1^(2^56) + 1^(2^56 * n) + n^(2^56)") == "2 0 1, 1 72057594037927936 1"
  expect expanded(each("1^(2^56 + 1)", "1^((2^56 + 1)n)", "n^(2^56) * n")) fails TooLarge {}
}

test "any sum of polynomials times powers is accepted" (sample: Sample, start: Start) {
  _ = expanded(model.text_of(sample, start), start)
}

test "products and powers of such sums are accepted" (a: model.Piece, b: Sample, start: Start) {
  (left, right) = (model.text_of([a], start), model.text_of(b, start))
  _ = expanded("-({left})({right}) - ({right})^2 + (2 - 5)^((n - {start})(3 - 1))", start)
}

import ./parser
import ./range { Parity }

// Returns the least constant and the step to the next.
fn constants_for(text: Str, divisor: Int, parity: Parity = :either) -> (Int, Int)? {
  range = Range(Integer.from_int(1), parity)
  constants = try solve(parser.parse(text), range, Integer.from_int(divisor)).constants()
  (try constants.least.to_int(), try constants.step.to_int())
}

test "the constant may be added, or multiply any part" {
  expect constants_for("4^n + 15n + k", 9) == (8, 9)
  expect constants_for("4^n + kn - 1", 9) == (6, 9)
  expect constants_for("10^n + k*4^(n+2) + 5", 9) == (3, 9)
  expect constants_for("n(n+1)(2n+k)", 6) == (1, 3)
  expect constants_for("k(n^2 + n)", 2) == (0, 1)
  expect constants_for("k - k", 5) == (0, 1)
}

test "terms that cancel for k = 0 or k = 1 still count" {
  expect constants_for("(k-1)(n-1)(n-2)", 7) == (1, 7)
  expect constants_for("k(n-1)(n-2)", 7) == (0, 7)
}

test "there may be no constant" {
  expect constants_for("2^n + k", 3) is none
  expect constants_for("2k + 1", 4) is none
}

test "odd n and even n have their own constants" {
  expect constants_for("2^n + k", 3, :odd) == (1, 3)
  expect constants_for("2^n + k", 3, :even) == (2, 3)
}

test "a constant that's squared or in a power is refused" {
  expect constants_for(
    each("k*k", "(n+k)(1-k)", "k^n", "2^k", "(n+k)^2", "-(n*2^(n+k))"),
    3,
  ) fails NotLinear {}
}

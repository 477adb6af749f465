import ./expansion as expanding { terms_of }
import ./model { Sample, Start }

fn written(text: Str, start: Int = 1) -> Text {
  expansion(terms_of(text, start), Integer.from_int(start))
}

test "a sum is written as a textbook would" {
  expect written("-1 + 15n + 4^n") == "4^n + 15n - 1"
  expect written("(2n+7)3^n + 9") == "2n * 3^n + 7 * 3^n + 9"
  expect written("1 - n^2 - (-2)^n + n(-1)^n") == "n * (-1)^n - (-2)^n - n^2 + 1"
  expect written("n - n") == "0"
}

test "an exponent is shifted only where a coefficient would be a fraction" {
  expect written("11^(n+1) + 12^(2n-1)") == "12 * 144^(n - 1) + 11 * 11^n"
  expect written("2^(n+3)", start: -3) == "2^(n + 3)"
  expect written("2^n", start: 500) == "2^n"
  expect written("2^(n - 10^15)", start: 1_000_000_000_000_000) == "2^(n - 1000000000000000)"
  expect written("0^n", start: 0) == "0^n"
}

test "a plain power is written as it was typed, wherever the range starts" {
  base = each("2", "3", "4", "(-2)", "255", "256", "18446744073709551616")
  expect written("{base}^n", start: each(0, 1, 2, 63, 64, 500)) == "{base}^n"
}

test "a power that's far longer than its coefficient isn't worked out" {
  // The base to the power of the first n would have a billion digits.
  expect written("2^n * (10^10000)^(n - 100000)", start: 100_000).ends_with("^(n - 100000)")
}

test "a written sum reads back as the same terms" (sample: Sample, start: Start) {
  text = model.text_of(sample, start)
  original = terms_of(text, start)
  read_back = terms_of(written(text, start), start)
  expect read_back.size == original.size and original.all(term => read_back.has(term))
}

test "a recurrence and its polynomial are written out" {
  recurrence = Recurrence.for_terms(terms_of("15n + 4^n - 1", 1))
  expect equation(recurrence) == "f(n+3) = 6f(n+2) - 9f(n+1) + 4f(n)"
  expect characteristic_factors(recurrence) == "(x - 4)(x - 1)^2"
  expect characteristic_sum(recurrence) == "x^3 - 6x^2 + 9x - 4"

  sparse = Recurrence.for_terms(terms_of("1 + (-1)^n + 0^n", 0))
  expect equation(sparse) == "f(n+3) = f(n+1)"
  expect characteristic_factors(sparse) == "x(x + 1)(x - 1)"
  expect characteristic_sum(sparse) == "x^3 - x"
  expect equation(Recurrence.for_terms(terms_of("0^n", 0))) == "f(n+1) = 0"
}

test "a recurrence in steps of 2 names every second value" {
  recurrence = Recurrence.for_terms(terms_of("2^n + 1", 1), stride: 2)
  expect equation(recurrence) == "f(n+4) = 5f(n+2) - 4f(n)"
  expect characteristic_factors(recurrence) == "(x - 4)(x - 1)"
}

test "a bare x never follows an exponent, where it would read as part of it" {
  expect characteristic_factors(Recurrence.for_terms(terms_of("n * 4^n + 0^n", 0))) == "x(x - 4)^2"
}

import ./model { Sample, SmallDivisor, Start }
import ./parser
import ./range { Parity }

fn first_failure(text: Str, divisor: Int, start: Int = 1, parity: Parity = :either) -> Int? {
  match decide(
    parser.parse(text),
    Range(Integer.from_int(start), parity),
    Integer.from_int(divisor),
  ) {
    :always(_) => none
    :refuted(example) => example.n.to_int()
  }
}

test "textbook exercises are proved" {
  for (text, divisor) in [
    ("4^n + 15n - 1", 9),
    ("10^n + 3*4^(n+2) + 5", 9),
    ("n^3 + (n+1)^3 + (n+2)^3", 9),
    ("3^(2n+2) - 8n - 9", 64),
    ("11^(n+1) + 12^(2n-1)", 133),
    ("(2n+7)3^n + 9", 36),
    ("2^n - (-1)^n", 3),
    ("n^7 - n", 42),
  ] {
    expect first_failure(text, divisor) is none
  }
}

test "a claim that fails only at the last starting case is refuted" {
  expect first_failure("(n-1)(n-2)(n-3)(n-4)(n-5)(n-6)", 7) == 7
}

test "only the stated range counts" {
  expect first_failure("2^n", 8, start: 0) == 0
  expect first_failure("2^n", 8, start: 2) == 2
  expect first_failure("2^n", 8, start: 3) is none
  expect first_failure("0^n", 5, start: 0) == 0
  expect first_failure("0^n", 5, start: 1) is none
  expect first_failure("n(n+4)", 4, start: -4) == -3
}

test "a claim may hold for just the odd n, or just the even n" {
  expect first_failure("n^2 - 1", 8, parity: :odd) is none
  expect first_failure("n^2 - 1", 8, parity: :even) == 2
  expect first_failure("2^n - 1", 3, parity: :even) is none
  expect first_failure("(n-1)(n-3)(n-5)(n-7)", 5, parity: :odd) == 9
}

test "the verdict is the model's" (sample: Sample, start: Start, divisor: SmallDivisor) {
  parity = each(Parity.all)
  expect first_failure(model.text_of(sample, start), divisor, start, parity)
    == model.first_failure(sample, start, parity, divisor)
}

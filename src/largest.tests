import ./parser
import ./range { Parity }

fn largest_of(text: Str, start: Int = 1, parity: Parity = :either) -> Text {
  if find(parser.parse(text), Range(Integer.from_int(start), parity)).divisor is some(divisor) {
    "{divisor}"
  } else {
    "none"
  }
}

test "well-known largest divisors are found" {
  expect largest_of("n^5 - n") == "30"
  expect largest_of("n^13 - n") == "2730"
  expect largest_of("n(n+1)(n+2)(n+3)(n+4)") == "120"
  expect largest_of("(2n+7)3^n + 9") == "36"
  expect largest_of("1 - 25^n") == "24"
  expect largest_of("n^2 + 1") == "1"
}

test "the range matters, and so do numbers beyond 64 bits" {
  expect largest_of("6^n + 4^n", start: 0) == "2"
  expect largest_of("6^n + 4^n", start: 70) == "1180591620717411303424"
}

test "odd n and even n have their own largest divisors" {
  expect largest_of("n^5 - n", parity: :odd) == "240"
  expect largest_of("n^5 - n", parity: :even) == "30"
  expect largest_of("2^n + (-2)^n", parity: :odd) == "none"
  expect largest_of("2^n + (-2)^n", parity: :even) == "8"
}

test "there's no largest divisor of 0" {
  expect largest_of("0") == "none"
  expect largest_of("(n-1) * 0^(n-1)") == "none"
}

fn deciding(values: [Int], divisor: Int) -> Int {
  deciding_values(values.map(value => Integer.from_int(value)), Integer.from_int(divisor)).size
}

test "values are listed until their greatest common divisor is the answer" {
  expect deciding([-7, 14], 7) == 1
  expect deciding([0, 0, 24, 120], 24) == 3
  expect deciding([6, 10, 15, 7], 1) == 3
  expect deciding([12, 0, 18], 6) == 3
}

import ./expansion { terms_of }
import ./model { Sample, Start }

fn recurrence_of(text: Str, start: Int = 1, stride: Stride = 1) -> Recurrence {
  Recurrence.for_terms(terms_of(text, start), stride)
}

fn weights_of(text: Str, stride: Stride = 1) -> Text {
  recurrence_of(text, stride: stride).weights.map(weight => "{weight}").join(" ")
}

test "well-known recurrences are found" {
  expect weights_of("5^n") == "5"
  expect weights_of("2^n + 3^n") == "-6 5"
  expect weights_of("n^3 - n") == "-1 4 -6 4"
  expect weights_of("4^n + 15n - 1") == "4 -9 6"
  expect weights_of("n(-1)^n") == "-1 -2"
}

test "terms that cancel don't lengthen the recurrence" {
  expect weights_of("(n+1)^2 - n^2") == "-1 2"
  expect weights_of("4^n - 2^(2n)") == ""
}

test "in steps of 2 the roots are the squares of the bases, and b and -b share one" {
  expect weights_of("2^n + 1", stride: 2) == "-4 5"
  expect weights_of("2^n + (-2)^n", stride: 2) == "4"
  expect weights_of("(-1)^n + n", stride: 2) == "-1 2"
  expect weights_of("n(-1)^n + 1", stride: 2) == "-1 2"
}

test "the model's values obey the recurrence" (sample: Sample, start: Start) {
  stride = each(1, 2)
  weights = recurrence_of(model.text_of(sample, start), start, stride).weights
  for n in start..start + 5 {
    var sum = Integer.from_int(0)
    for i, weight in weights {
      sum = sum.add(weight.mul(model.value_of(sample, start, n + stride * i)))
    }

    expect sum == model.value_of(sample, start, n + stride * weights.size)
  }
}

test "an order is found even if it doesn't fit in 64 bits" {
  sum = List.filled_by(200, i => Term {
    coefficient: Integer.from_int(1),
    degree: 1 << 56,
    base: Integer.from_int(i - 100),
  })

  root_count: i128 = (1 << 56) + 1
  expect order_for(sum, 1) == 200 * root_count and order_for(sum, 2) == 101 * root_count
}

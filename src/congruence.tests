import ./model { Small, SmallDivisor }

fn linear(fixed: Int, per_k: Int) -> Linear {
  Linear { fixed: Integer.from_int(fixed), per_k: Integer.from_int(per_k) }
}

fn solutions(values: [(Small, Small)], divisor: Int) -> (Int, Int)? {
  var kept = Progression.everything()
  for (fixed, per_k) in values {
    kept = try kept.narrowed(linear(fixed, per_k), Integer.from_int(divisor))
  }

  (try kept.least.to_int(), try kept.step.to_int())
}

test "congruences are solved together" {
  expect solutions([(1, 1)], 9) == (8, 9)
  expect solutions([(4, -6)], 10) == (4, 5)
  expect solutions([(3, 3), (4, 2)], 6) == (1, 6)
  expect solutions([(6, 0)], 3) == (0, 1)
  expect solutions([(1, 2)], 4) is none
  expect solutions([(0, 1), (1, 1)], 5) is none
}

test "the solutions are those that a search finds" (
  values: List<(Small, Small)>,
  divisor: SmallDivisor,
) {
  found = solutions(values, divisor)
  for k in -30..30 {
    is_member = found is some((least, step)) and (k - least) % step == 0
    expect is_member == values.all(((fixed, per_k)) => (fixed + per_k * k) % divisor == 0)
  }
}

fn term(coefficient: Int, degree: Size, base: Int) -> Term {
  Term { coefficient: Integer.from_int(coefficient), degree, base: Integer.from_int(base) }
}

test "like terms are collected, and those that cancel are dropped" {
  expect add([term(1, 1, 2), term(5, 0, 1)], [term(2, 1, 2), term(-5, 0, 1), term(1, 1, 3)])
    == [term(3, 1, 2), term(1, 1, 3)]
  expect multiply([term(1, 0, 2), term(1, 0, 1)], [term(1, 0, 2), term(-1, 0, 1)])
    == [term(1, 0, 4), term(-1, 0, 1)]
  expect single(Integer.from_int(0), 3, Integer.from_int(2)).is_empty()
}

test "a power is multiplied out" {
  expect raise([term(1, 1, 1), term(1, 0, 1)], 3)
    == [term(1, 3, 1), term(3, 2, 1), term(3, 1, 1), term(1, 0, 1)]
  expect raise([], 0) == [term(1, 0, 1)]
  expect raise([term(-1, 0, 1)], 1_000_000_000_001) == [term(-1, 0, 1)]
}

test "a degree that no machine could hold is refused" {
  expect raise([term(1, 1 << 40, 1)], 1 << 40) fails TooLarge {}
}

fn of(coefficients: [Int]) -> List<Integer> { coefficients.map(c => Integer.from_int(c)) }

test "a term is added at its degree" {
  var sum = of([5])
  add_term(edit sum, Integer.from_int(2), 3)
  add_term(edit sum, Integer.from_int(-1), 0)
  expect sum == of([4, 0, 0, 2])
}

test "n + 1 is put in place of n" {
  expect advanced(of([0, -1, 0, 0, 0, 1])) == of([0, 4, 10, 10, 5, 1])
  expect advanced(of([1, -2, 1])) == of([0, 0, 1])
  expect advanced(of([7])) == of([7])
  expect advanced([]) == []
}

test "dividing undoes scaling" {
  expect scaled(of([1, 0, -2]), Integer.from_int(3)) == of([3, 0, -6])
  expect divided(of([3, 0, -6]), Integer.from_int(3)) == of([1, 0, -2])
}

test "only the top terms that cancel are dropped" {
  expect minus_multiple(of([2, 5, 6, 8]), Integer.from_int(2), of([1, 1, 3, 4])) == of([0, 3])
  expect minus_multiple(of([2, 4]), Integer.from_int(2), of([1, 2])) == []
}

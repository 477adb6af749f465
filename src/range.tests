fn first_three(least: Int, parity: Parity) -> Text {
  range = Range(Integer.from_int(least), parity)
  List.filled_by(3, i => "{range.nth(i)}").join(" ")
}

test "odd n and even n go up in twos" {
  expect first_three(1, :either) == "1 2 3"
  expect first_three(7, :odd) == "7 9 11"
  expect first_three(-3, :odd) == "-3 -1 1"
  expect first_three(0, :even) == "0 2 4"
}

test "a range never starts at a number of the other parity" {
  expect first_three(1, :even) == "2 4 6"
  expect first_three(-1, :even) == "0 2 4"
  expect first_three(0, :odd) == "1 3 5"
  expect first_three(-4, :odd) == "-3 -1 1"
}

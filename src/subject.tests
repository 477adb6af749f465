test "the quoted formula is on one line, and reads as the one that was typed" {
  space = each(" ", "\t", "\n", "\r\n", " \n  ")
  subject = Subject.read("{space}2^n{space}3^n{space}-1{space}", Integer.from_int(1))
  expect subject.text() == "2^n 3^n -1"
  expect parser.parse(subject.text()) == subject.formula
}

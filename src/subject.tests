import big { Integer }

test "the quoted formula is on one line, and reads as the one that was typed" {
  space = each(" ", "\t", "\n", "\r\n", " \n  ", "\u{a0}", "\u{202f}", "\u{2009} \u{a0}")
  subject = Subject.read("{space}2^n{space}3^n{space}-1{space}", Range(Integer.from_int(1)))
  expect subject.text() == "2^n 3^n -1"
  expect parser.parse(subject.text()) == subject.formula
}

test "the quoted formula keeps its pasted signs" {
  typed = `[𝑛 – 1]⋅𝑘 \cdot 2`
  expect Subject.read(typed, Range(Integer.from_int(1))).text() == typed
}

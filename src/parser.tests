import ./textbook

fn number(value: Int) -> Formula { :number(Integer.from_int(value)) }

fn refusal(text: Str) -> Text {
  _ = parse(text) catch e {
    return match e {
      scan.ParseError(error) => "{error.column}: {error.message}"
      TooDeep(_) => "too deep"
    }
  }

  "accepted"
}

test "a formula is read into its parts" {
  expect parse("4^n + 15n - k")
    == :difference(:sum(:power(number(4), :n), :product(number(15), :n)), :k)
  expect parse("-100000000000000000000") == :negation(:number(Integer.from_int(10).pow(20)))
}

test "textbook notation means what it does in a textbook" {
  for (text, meaning) in [
    ("1 - n - 2", "(1 - n) - 2"),
    ("1 + 2 * n", "1 + (2 * n)"),
    ("-2^n", "-(2^n)"),
    ("2^3^2", "2^(3^2)"),
    ("2^n+1", "(2^n) + 1"),
    ("2n^3", "2 * (n^3)"),
    ("n(n+1)(n+2)", "(n * (n + 1)) * (n + 2)"),
    ("n^2(n+1)", "(n^2) * (n + 1)"),
    ("(2n+7)3^n", "((2 * n) + 7) * (3^n)"),
    ("n2^n", "n * (2^n)"),
    ("2^n 3^n", "(2^n) * (3^n)"),
    ("n -1", "n - 1"),
    ("n * -1", "n * (-1)"),
    (`3·5^{2n} − 2×n`, "3 * 5^(2 * n) - 2 * n"),
  ] {
    expect parse(text) == parse(meaning)
  }
}

test "notation that could be misread is refused" {
  unclear = "it's unclear where the exponent ends, so write it as 3^(2n) or as 3^2*n"
  expect refusal("3^2n - 1") == "4: {unclear}"
  expect refusal("3^-2n") == "5: {unclear}"
  expect refusal("3^--2n") == "6: {unclear}"
  expect refusal("3^2(n+1)") == "4: {unclear}"
  expect refusal("(n+1)^2n") == "8: {unclear}"
  expect refusal("n2 + n") == "2: expected an operator before this number"
  expect refusal("1 000^n") == "3: expected an operator before this number"
}

test "a mistake is reported with its column" {
  expect refusal("") == "1: expected a number, n, k or an opening bracket"
  expect refusal("n − ") == "5: expected a number, n, k or an opening bracket"
  expect refusal("(n + 1") == "7: expected ')'"
  expect refusal(`2^{n)`) == "5: expected '}'"
  expect refusal("n + 1)") == "6: expected an operator"
  expect refusal("2x") == "2: the only letters are n, and k for an unknown constant"
  expect refusal("n!") == "2: a formula can't have a factorial"
  expect refusal("1.5n") == "2: a formula can only have whole numbers"
  expect refusal("(n/2)")
    == "3: a formula can't divide, so multiply it and the divisor by the denominator"
}

test "nesting is refused from 500 levels on" {
  expect refusal("{"-(".repeat(249)}-n{")".repeat(249)}") == "accepted"
  expect refusal("{"-(".repeat(250)}n{")".repeat(250)}") == "too deep"
  expect refusal("(".repeat(5000)) == "too deep"
}

// Writes a formula with every bracket, so that it can be read in only one way.
fn bracketed(formula: Formula) -> Text {
  match formula {
    :number(value) => "{value.abs()}"
    :n => "n"
    :k => "k"
    :negation(inner) => "(-{bracketed(inner)})"
    :sum(left, right) => "({bracketed(left)}+{bracketed(right)})"
    :difference(left, right) => "({bracketed(left)}-{bracketed(right)})"
    :product(left, right) => "({bracketed(left)}*{bracketed(right)})"
    :power(base, exponent) => "({bracketed(base)}^{bracketed(exponent)})"
  }
}

test "any formula reads back as it was written" (formula: Formula) {
  expect bracketed(parse(bracketed(formula))) == bracketed(formula)
}

const symbols = ["n", "k", "0", "12", "+", "-", "−", "*", "·", "^", "(", ")", "\{", "}", " ", "é"]

test "any text is read or refused, without a panic" (choices: List<u8>) {
  _ = refusal(choices.map(choice => symbols[choice % symbols.size]).join(""))
}

// Expects the text to be read as the second reader reads it, or refused if that finds it unclear or
// no formula at all.
fn expect_usual_reading(text: Str) {
  meaning = textbook.meaning(text)
  expected = if meaning is some(formula) and not textbook.is_unclear(text) {
    bracketed(formula)
  } else {
    "refused"
  }

  reading = bracketed(parse(text)) catch _ { "refused" }
  expect "{text} is {reading}" == "{text} is {expected}"
}

fn for_each_text(start: Str, room: Int, visit: fn(Str)) {
  visit(start)
  if room == 0 { return }
  for symbol in ["n", "k", "2", "+", "-", "*", "^", "(", ")", " "] {
    for_each_text("{start}{symbol}", room - 1, visit)
  }
}

test "every text of up to six symbols is read by the usual rules, or refused" {
  set_time_limit(120s)
  for_each_text("", 6, text => expect_usual_reading(text))
}

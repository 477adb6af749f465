import random { Rng }
import ./textbook

fn number(value: Int) -> Formula { :number(Integer.from_int(value)) }

fn refusal(text: Str) -> Text {
  _ = parse(text) catch e {
    return match e {
      scan.ParseError(error) => "{error.column}: {error.message}"
      TooDeep(_) => "too deep"
    }
  }

  "accepted"
}

test "a formula is read into its parts" {
  expect parse("4^n + 15n - k")
    == :difference(:sum(:power(number(4), :n), :product(number(15), :n)), :k)
  expect parse("-100000000000000000000") == :negation(:number(Integer.from_int(10).pow(20)))
}

test "textbook notation means what it does in a textbook" {
  for (text, meaning) in [
    ("1 - n - 2", "(1 - n) - 2"),
    ("1 + 2 * n", "1 + (2 * n)"),
    ("-2^n", "-(2^n)"),
    ("2^3^2", "2^(3^2)"),
    ("2^n+1", "(2^n) + 1"),
    ("2n^3", "2 * (n^3)"),
    ("n(n+1)(n+2)", "(n * (n + 1)) * (n + 2)"),
    ("n^2(n+1)", "(n^2) * (n + 1)"),
    ("(2n+7)3^n", "((2 * n) + 7) * (3^n)"),
    ("n2^n", "n * (2^n)"),
    ("2^n 3^n", "(2^n) * (3^n)"),
    ("n -1", "n - 1"),
    ("n * -1", "n * (-1)"),
    (`3·5^{2n} − 2×n`, "3 * 5^(2 * n) - 2 * n"),
  ] {
    expect parse(text) == parse(meaning)
  }
}

test "after a space, a power of a number may follow an exponent whose base has n" {
  for (text, meaning) in [
    ("n^2 3^n", "n^2 * 3^n"),
    ("n^2\u{a0}3ⁿ", "n^2 * 3^n"),
    ("-(n+1)^2 3^n 5^n", "-(n+1)^2 * 3^n * 5^n"),
    ("2 * -n^2 3^2", "2 * -n^2 * 3^2"),
    ("n^23^n", "n^(23^n)"),
  ] {
    expect parse(text) == parse(meaning)
  }

  no_operator = "expected an operator before this number"
  unclear = "it's unclear where the exponent ends, so write it as 3^(2n) or as 3^2*n"
  expect refusal("2 3^n") == "3: {no_operator}"
  expect refusal("n^2 3") == "5: {no_operator}"
  expect refusal("n^1 000") == "5: {no_operator}"
  expect refusal("n^2 * -2 3^n") == "10: {no_operator}"
  expect refusal("2^2 3^n") == "5: {unclear}"
  expect refusal("k^2 3^n") == "5: {unclear}"
  expect refusal("n^2^2 3^n") == "7: {unclear}"
  expect refusal("n^2 3^2 5^n") == "9: {unclear}"
}

test "a pasted sign is read as the plain one" {
  for minus in ["\u{2212}", "\u{2013}", "\u{2010}", "\u{2011}"] {
    expect parse("{minus}n^3 {minus} n") == parse("-n^3 - n")
  }

  for times in ["\u{d7}", "\u{b7}", "\u{22c5}", `\cdot`, `\times`] {
    expect parse("3{times} 5^n{times}n") == parse("3 * 5^n * n")
  }

  expect parse("15𝑛 + 𝑘𝑛") == parse("15n + kn")
  expect parse(`2[n + (1 - {k})][n]`) == parse("2(n + (1 - (k)))(n)")
}

test "pasted signs and spaces are held to the rules for plain ones" {
  space = each("\u{a0}", "\u{202f}", "\u{2009}")
  expect parse("{space}2^n{space}3^n{space}") == parse("2^n 3^n")
  for (pasted, plain) in [
    ("1{space}000", "1 000"),
    ("2{space}3^n", "2 3^n"),
    ("3^{space}2{space}n", "3^ 2 n"),
    ("3^–2n", "3^-2n"),
    ("n^2𝑛", "n^2n"),
    ("3^2[n+1]", "3^2(n+1)"),
  ] {
    expect refusal(pasted) == refusal(plain) and refusal(pasted) != "accepted"
  }
}

test "a bracket is closed only by its own kind" {
  expect refusal("[n + 1)") == "7: expected ']'"
  expect refusal("(n + 1]") == "7: expected ')'"
  expect refusal(`{[n}]`) == "4: expected ']'"
}

test "a run of raised characters is one whole exponent" {
  for (text, meaning) in [
    ("n¹²³⁴⁵⁶⁷⁸⁹⁰", "n^1234567890"),
    ("3²ⁿ", "3^(2n)"),
    ("2ⁿ⁺¹", "2^(n+1)"),
    ("2 ⁿ\u{2009}⁻\n¹ ", "2^(n-1)"),
    ("5²⁽ⁿ⁺¹⁾", "5^(2(n+1))"),
    ("2ⁿ+1", "(2^n) + 1"),
    ("3²n", "(3^2) * n"),
    ("n²3ⁿ", "(n^2) * (3^n)"),
    ("2² 3ⁿ", "(2^2) * (3^n)"),
    ("n2ⁿ", "n * (2^n)"),
    ("-2ⁿ", "-(2^n)"),
    ("2^3²", "2^(3^2)"),
    ("[2²]^n", "(2^2)^n"),
  ] {
    expect parse(text) == parse(meaning)
  }
}

test "a run that isn't a whole exponent of one base is refused" {
  unfinished = "the raised exponent is unfinished"
  no_base = "a raised exponent needs a base before it"
  second_power = "it's unclear what this ^ raises, so add brackets"
  expect refusal("2ⁿ⁺") == "4: {unfinished}"
  expect refusal("2ⁿ⁺ 1") == "5: {unfinished}"
  expect refusal("2⁽ⁿ)") == "4: {unfinished}"
  expect refusal("2⁽ⁿ") == "4: {unfinished}"
  expect refusal("(2ⁿ⁾") == "4: this raised bracket closes no raised one"
  expect refusal("2ⁿ⁾⁺⁽¹") == "3: this raised bracket closes no raised one"
  expect refusal("2ⁿ⁺⁺¹") == "4: expected a number, n, k or an opening bracket"
  expect refusal("2¹\u{a0}⁰⁰⁰") == "4: expected an operator before this number"
  expect refusal("2ⁿ²") == "3: expected an operator before this number"
  expect refusal("n²3") == "3: expected an operator before this number"
  expect refusal("2 3ⁿ") == "3: expected an operator before this number"
  expect refusal("2ⁿ⁺ᵏ") == "4: a formula can't have the character U+1D4F"
  expect refusal("²n") == "1: {no_base}"
  expect refusal("n + ²") == "5: {no_base}"
  expect refusal("2^ⁿ") == "3: {no_base}"
  expect refusal("2²^n") == "3: {second_power}"
  expect refusal("2² ^n") == "4: {second_power}"
}

test "notation that could be misread is refused" {
  unclear = "it's unclear where the exponent ends, so write it as 3^(2n) or as 3^2*n"
  expect refusal("3^2n - 1") == "4: {unclear}"
  expect refusal("3^-2n") == "5: {unclear}"
  expect refusal("3^--2n") == "6: {unclear}"
  expect refusal("3^2(n+1)") == "4: {unclear}"
  expect refusal("(n+1)^2n") == "8: {unclear}"
  expect refusal("n2 + n") == "2: expected an operator before this number"
  expect refusal("1 000^n") == "3: expected an operator before this number"
}

test "a mistake is reported with its column" {
  expect refusal("") == "1: expected a number, n, k or an opening bracket"
  expect refusal("n − ") == "5: expected a number, n, k or an opening bracket"
  expect refusal("(n + 1") == "7: expected ')'"
  expect refusal(`2^{n)`) == "5: expected '}'"
  expect refusal("n + 1)") == "6: expected an operator"
  expect refusal("2x") == "2: the only letters are n, and k for an unknown constant"
  expect refusal(`𝑛 \times 2 – x`) == "14: the only letters are n, and k for an unknown constant"
  expect refusal(`n \cdots 2`) == "8: the only letters are n, and k for an unknown constant"
  expect refusal("n!") == "2: a formula can't have a factorial"
  expect refusal("1.5n") == "2: a formula can only have whole numbers"
  expect refusal("(n/2)")
    == "3: a formula can't divide, so multiply it and the divisor by the denominator"
}

test "an unknown character is refused with its code" {
  for (character, code) in [
    ("\u{200b}", "200B"),
    ("é", "00E9"),
    ("—", "2014"),
    ("\u{2003}", "2003"),
    ("𝑚", "1D45A"),
  ] {
    reason = "a formula can't have the character U+{code}"
    expect refusal("{character}n") == "1: {reason}"
    expect refusal("(𝑛 {character} 1)") == "4: {reason}"
    expect refusal("n2{character}^n") == "3: {reason}"
  }

  expect refusal(system.decode_file_name(['n', 0x96, '1'])) == "2: the byte 0x96 isn't UTF-8"
}

test "a mistake before an unknown character is still the one that's reported" {
  expect refusal("2x + é") == "2: the only letters are n, and k for an unknown constant"
  expect refusal("1 000é") == "3: expected an operator before this number"
  expect refusal("n×× é") == "3: expected a number, n, k or an opening bracket"
}

test "nesting is refused from 500 levels on" {
  expect refusal("{"-(".repeat(249)}-n{")".repeat(249)}") == "accepted"
  expect refusal("{"-(".repeat(250)}n{")".repeat(250)}") == "too deep"
  expect refusal("(".repeat(5000)) == "too deep"
}

test "a raised exponent nests as deeply as it would in brackets" {
  signs_before = "-".repeat(each(495..500))
  expect refusal("{signs_before}2ⁿ⁺¹") == refusal("{signs_before}2^(n+1)")
  expect refusal("2{"⁽".repeat(5000)}") == "too deep"
}

// Writes a formula with every bracket, so that it can be read in only one way.
fn bracketed(formula: Formula) -> Text {
  match formula {
    :number(value) => "{value.abs()}"
    :n => "n"
    :k => "k"
    :negation(inner) => "(-{bracketed(inner)})"
    :sum(left, right) => "({bracketed(left)}+{bracketed(right)})"
    :difference(left, right) => "({bracketed(left)}-{bracketed(right)})"
    :product(left, right) => "({bracketed(left)}*{bracketed(right)})"
    :power(base, exponent) => "({bracketed(base)}^{bracketed(exponent)})"
  }
}

test "any formula reads back as it was written" (formula: Formula) {
  expect bracketed(parse(bracketed(formula))) == bracketed(formula)
}

const symbols = ["n", "k", "0", "12", "+", "-", "−", "*", "·", "^", "(", ")", "\{", "}", " ", "é"]
const pasted_symbols = ["𝑛", "𝑘", "–", "⋅", `\cdot`, "[", "]", "\u{a0}", "²", "ⁿ", "⁻", "⁽", "⁾"]

test "any text is read or refused, without a panic" (choices: List<u8>) {
  all_symbols = symbols[..] + pasted_symbols[..]
  text = choices.map(choice => all_symbols[choice % all_symbols.size]).join("")
  _ = refusal(text)

  // The second reader is slow on a long text, and has no limit on nesting.
  if choices.size <= 100 { expect_usual_reading(text) }
}

// Expects the text to be read as the second reader reads it, or refused if that finds it unclear or
// no formula at all.
fn expect_usual_reading(text: Str) {
  meaning = textbook.meaning(text)
  expected = if meaning is some(formula) and not textbook.is_unclear(text) {
    bracketed(formula)
  } else {
    "refused"
  }

  reading = bracketed(parse(text)) catch _ { "refused" }
  expect "{text} is {reading}" == "{text} is {expected}"
}

fn for_each_text(alphabet: [Str], start: Str, room: Int, visit: fn(Str)) {
  visit(start)
  if room == 0 { return }
  for symbol in alphabet { for_each_text(alphabet, "{start}{symbol}", room - 1, visit) }
}

test "every text of up to six symbols is read by the usual rules, or refused" {
  set_time_limit(120s)
  alphabet = ["n", "k", "2", "+", "-", "*", "^", "(", ")", " "]
  for_each_text(alphabet, "", 6, text => expect_usual_reading(text))
}

test "every mix of up to five raised and plain symbols is read by the rules, or refused" {
  set_time_limit(120s)
  alphabet = ["²", "ⁿ", "⁺", "⁻", "⁽", "⁾", "n", "2", "^", "(", ")", " "]
  for_each_text(alphabet, each("", "2"), 5, text => expect_usual_reading(text))
}

// The shortest product like `n^2 3^n` has seven symbols, which is too long for the tests above.
test "a power after any short text and a space is read by the rules, or refused" {
  set_time_limit(120s)
  alphabet = ["n", "2", "²", "-", "*", "^", "(", ")"]
  for_each_text(alphabet, "", 6, text => expect_usual_reading("{text} 3^n"))
}

fn pick(edit rng: Rng, choices: [Str]) -> Text { choices[rng.below(choices.size)] }

fn drawn_formula(edit rng: Rng, depth: Int) -> Formula {
  if depth == 0 or rng.below(6) == 0 {
    return match rng.below(5) {
      0 | 1 => :n
      2 => :k
      3 => number(rng.below(10))
      else => number(rng.below(1000))
    }
  }

  (left, right) = (drawn_formula(edit rng, depth - 1), drawn_formula(edit rng, depth - 1))
  match rng.below(7) {
    0 => :negation(left)
    1 => :sum(left, right)
    2 => :difference(left, right)
    3 | 4 => :product(left, right)
    else => :power(left, right)
  }
}

// From the loosest to the tightest.
type Binding = sum | product | factor | operand

table binding_of(formula: Formula) -> Binding {
  :sum(_, _) or :difference(_, _) => :sum
  :product(_, _)                  => :product
  :negation(_) or :power(_, _)    => :factor
  :number(_) or :n or :k          => :operand
}

const minus_signs = ["-", "−", "–", "‐", "‑"]
const times_signs = ["*", "×", "·", "⋅", `\cdot`, `\times`]

// Writes a formula as a teacher might: with few brackets, any kind of them, any of the signs and
// any spacing. It may leave out a `*` even where that makes the text unclear.
fn typed(edit rng: Rng, formula: Formula, place: Binding = :sum) -> Text {
  space = pick(edit rng, ["", "", "", " ", " \t", "\u{a0}", "\u{202f}\u{2009}"])
  minus = pick(edit rng, minus_signs)
  text = match formula {
    :number(_) => bracketed(formula)
    :n => pick(edit rng, ["n", "𝑛"])
    :k => pick(edit rng, ["k", "𝑘"])
    :negation(inner) => "{minus}{space}{typed(edit rng, inner, :factor)}"
    :sum(left, right) => "{typed(edit rng, left)}{space}+{typed(edit rng, right, :product)}"
    :difference(left, right) =>
      "{typed(edit rng, left)}{space}{minus}{typed(edit rng, right, :product)}"
    :product(left, right) =>
      typed_product(edit rng, typed(edit rng, left, :product), typed(edit rng, right, :factor))
    :power(base, exponent) =>
      "{typed(edit rng, base, :operand)}{space}{typed_exponent(edit rng, exponent)}"
  }

  opening = pick(edit rng, ["", "", "", " "])
  if Int(binding_of(formula)) >= Int(place) and rng.below(10) > 0 { return "{opening}{text}" }
  match rng.below(4) {
    0 => "{opening}[{text}{space}]"
    1 => "{opening}\{{text}{space}}"
    else => "{opening}({text}{space})"
  }
}

fn typed_exponent(edit rng: Rng, exponent: Formula) -> Text {
  if rng.below(3) > 0 and textbook.raised(typed(edit rng, exponent)) is some(run) { return run }
  "^{typed(edit rng, exponent, :factor)}"
}

fn typed_product(edit rng: Rng, left: Str, right: Str) -> Text {
  first = right.trim_start()
  if rng.below(2) == 0 or minus_signs.any(minus => first.starts_with(minus)) {
    return "{left}{pick(edit rng, ["", " "])}{pick(edit rng, times_signs)}{right}"
  }

  // Without a space, two numbers would be one.
  if left[left.size - 1].is_digit() and right[0].is_digit() {
    "{left}{pick(edit rng, [" ", "\u{a0}", "\u{202f}", "\u{2009}"])}{right}"
  } else {
    "{left}{right}"
  }
}

test "a formula reads back however it's typed, unless it's unclear" (seed: u64) {
  var rng = random.new(seed)
  for _ in 0..30 {
    formula = drawn_formula(edit rng, 1 + rng.below(4))
    text = typed(edit rng, formula)
    expect textbook.meaning(text) == formula
    expect_usual_reading(text)
  }
}

test "an invisible character is named, wherever it's put in a formula" (seed: u64) {
  var rng = random.new(seed)
  text = typed(edit rng, drawn_formula(edit rng, 3))
  if refusal(text) != "accepted" { return }
  for at in 0..=text.char_count() {
    before = text.first_chars(at)
    expect refusal("{before}\u{200b}{text[before.size..]}")
      == "{at + 1}: a formula can't have the character U+200B"
  }
}

// Returns the first few characters of a formula, for each place that's outside a `\cdot` or
// `\times`.
fn beginnings(text: Str) -> List<Text> {
  List
    .filled_by(text.char_count() + 1, count => "{text.first_chars(count)}")
    .filter(before => not is_inside_command(text, before.size))
}

fn is_inside_command(text: Str, at: Int) -> Bool {
  (_, some(letters)) = text[..at].cut_last('\\') else return false
  ["cdot", "times"].any(name => name.starts_with(letters) and name != letters)
}

// Each command, with something after it that isn't part of it.
const latex_commands = [
  (`\left`, "("),
  (`\Big`, "2"),
  (`\cdo`, " t"),
  (`\quad`, "𝑛"),
  (`\,`, "n"),
  (`\ `, "x"),
  (`\\`, "cdot"),
  (`\{`, ""),
  (`\2`, "3"),
  (`\−`, ""),
  (`\²`, ""),
]

test "a LaTeX command is quoted as it was typed, wherever it's put in a formula" (seed: u64) {
  var rng = random.new(seed)
  text = typed(edit rng, drawn_formula(edit rng, 3))
  if refusal(text) != "accepted" { return }
  for before in beginnings(text) {
    // If a number is cut off from its exponent, as in `n2`, that's the first mistake.
    if refusal(before).ends_with("expected an operator before this number") { continue }
    column = before.char_count() + 1
    only = `only \cdot and \times are read`
    expect refusal("{before}\\") == "{column}: a formula can't have '\\', since {only}"
    for (command, after) in latex_commands {
      expect refusal("{before}{command}{after}{text[before.size..]}")
        == "{column}: a formula can't have '{command}', since {only}"
    }
  }
}

test "a \\cdot or \\times with no factor before it is quoted too" {
  command = each(`\cdot`, `\times`)
  rest = "before '{command}' (only \\cdot and \\times are read, each as a *)"
  expect refusal("n + {command} 2") == "5: expected a number, n, k or an opening bracket {rest}"
  expect refusal("2ⁿ⁺{command} 3") == "4: the raised exponent is unfinished {rest}"
}

test "an unknown character after a backslash is still refused with its code" {
  expect refusal(`n\é`) == "3: a formula can't have the character U+00E9"
  expect refusal("\\left\u{200b}(n)") == "6: a formula can't have the character U+200B"
}

test "an unknown character is blamed after small letters, and the command after a capital" {
  expect refusal(`\bigé`) == "5: a formula can't have the character U+00E9"
  expect refusal(`\Bigé`) == `1: a formula can't have '\Big', since only \cdot and \times are read`
}

// Returns the reason for a refusal, and all that was typed from its place on.
fn blame(text: Str) -> (Text, Text)? {
  _ = parse(text) catch e {
    scan.ParseError(error) = e else return none
    rest = text.split('\n').list()[error.line - 1..].join("\n")
    return (error.message, "{rest[rest.first_chars(error.column - 1).size..]}")
  }

  none
}

test "spacing never moves the place of a mistake off its sign, in any short text" {
  set_time_limit(120s)
  gap = each(" ", "\u{a0}\t\u{c}", "\r\n  ")
  spaced = ["ⁿ", "⁺", "⁽", "⁾", "n", "^", "(", ")", "!"].map(sign => "{sign}{gap}")
  alphabet: List<Str> = spaced.map(sign => sign[..])
  for_each_text(alphabet, each("", "2"), 5, text => {
    expected = blame(text.replace(gap, ""))
      .map(((reason, rest)) => (reason, rest.chars.map(sign => "{sign}{gap}").join("")))
    expect blame(text) == expected
  })
}

// A second reader of formulas, for tests to judge the parser and the printed lines by. It shares no
// code with the parser, and works the other way: it splits a text at the sign that binds least.
import big { Integer }
import ./formula { Formula }
import ./model { Sample, Start }

const pasted_signs = [
  ("−", "-"),
  ("–", "-"),
  ("‐", "-"),
  ("‑", "-"),
  ("×", "*"),
  ("·", "*"),
  ("⋅", "*"),
  (`\cdot`, "*"),
  (`\times`, "*"),
  ("\u{a0}", " "),
  ("\u{202f}", " "),
  ("\u{2009}", " "),
  ("\u{1d45b}", "n"),
  ("\u{1d458}", "k"),
]

fn with_plain_signs(text: Str) -> Text {
  var plain = copy text
  for (pasted, sign) in pasted_signs { plain = plain.replace(pasted, sign) }
  plain
}

const raised_signs = "⁰¹²³⁴⁵⁶⁷⁸⁹ⁿ⁺⁻⁽⁾"
const level_signs = "0123456789n+-()"

// Returns the text in raised characters, or none if it has one with no raised form.
pub fn raised(text: Str) -> Text? {
  var written = ""
  for character in with_plain_signs(text).chars {
    if is_blank(character) {
      written.push_char(character)
    } else {
      written.push_char(raised_signs.char_list()[try level_signs.char_list().find(character)])
    }
  }

  written
}

// Writes each run of raised characters inside `^( )`. Returns none if one isn't a formula by
// itself, or has a `^` after it.
fn on_the_line(text: Str) -> Text? {
  var written = "", run = ""
  for character in "{text}$".chars {
    if raised_signs.char_list().find(character) is some(at) {
      run.push_char(Char(level_signs[at]))
    } else if not run.is_empty() and is_blank(character) {
      run.push_char(character)
    } else {
      if not run.is_empty() {
        if character == '^' or tree(tokens_of(run)) is none { return none }
        written.add("^({run})")
        run.clear()
      }

      written.push_char(character)
    }
  }

  written.trim_suffix("$")
}

fn is_blank(character: Char) -> Bool { character is ' ' | '\t' | '\n' | '\r' | '\u{c}' }

fn plain_tokens(text: Str) -> List<Text>? { tokens_of(try on_the_line(with_plain_signs(text))) }

// Each number or sign of a text that has only plain ones.
fn tokens_of(text: Str) -> List<Text> {
  var tokens = List<Text>(), is_in_number = false
  for character in text.chars {
    if character.is_digit() and is_in_number {
      tokens[tokens.size - 1].push_char(character)
    } else if not is_blank(character) {
      tokens.push("{character}")
    }

    is_in_number = character.is_digit()
  }

  tokens
}

fn is_number(token: Str) -> Bool { token[0].is_digit() }

fn opens(token: Str) -> Bool { token is "(" | "[" | "\{" }

fn closes(token: Str) -> Bool { token is ")" | "]" | "}" }

fn starts_operand(token: Str) -> Bool { is_number(token) or token is "n" | "k" or opens(token) }

fn ends_operand(token: Str) -> Bool { is_number(token) or token is "n" | "k" or closes(token) }

// The positions just after each whole operand that's inside no bracket, where a split can be made.
fn joints(tokens: [Text]) -> List<Int> {
  var found = List<Int>(), depth = 0
  for at, token in tokens {
    if depth == 0 and at > 0 and ends_operand(tokens[at - 1]) { found.push(at) }
    if opens(token) { depth += 1 }
    if closes(token) { depth -= 1 }
  }

  found
}

fn tree(tokens: [Text]) -> Formula? {
  places = joints(tokens)
  if places.last_where(at => tokens[at] is "+" | "-") is some(at) {
    (left, right) = (try tree(tokens[..at]), try tree(tokens[at + 1..]))
    return if tokens[at] == "+" { :sum(left, right) } else { :difference(left, right) }
  }

  if places.last_where(at => tokens[at] == "*" or starts_operand(tokens[at])) is some(at) {
    right_start = if tokens[at] == "*" { at + 1 } else { at }
    return :product(try tree(tokens[..at]), try tree(tokens[right_start..]))
  }

  if tokens is ["-", ..] { return :negation(try tree(tokens[1..])) }
  if places.first_where(at => tokens[at] == "^") is some(at) {
    return :power(try tree(tokens[..at]), try tree(tokens[at + 1..]))
  }

  match tokens {
    ["n"] => :n
    ["k"] => :k
    [digits] => :number(try Integer.parse_decimal(digits))
    ["(", .., ")"] | ["[", .., "]"] | ["\{", .., "}"] => tree(tokens[1..tokens.size - 1])
    else => none
  }
}

// Returns what the text means by the usual rules, or none if it isn't a formula.
pub fn meaning(text: Str) -> Formula? { tree(try plain_tokens(text)) }

pub fn formula_in(text: Str) -> Formula { meaning(text) else panic("not a formula: {text}") }

// Where the operand that ends just before `end` starts.
fn operand_start(tokens: [Text], end: Int) -> Int {
  var at = end, depth = 0
  loop {
    at -= 1
    if closes(tokens[at]) { depth += 1 }
    if opens(tokens[at]) { depth -= 1 }
    if depth == 0 { return at }
  }
}

// Whether the operand at `next` could be taken for more of an exponent that starts with a number.
fn may_extend_exponent(tokens: [Text], next: Int) -> Bool {
  var start = operand_start(tokens, next)
  while tokens[..start].find_last_where(token => token != "-") is some(at) and tokens[at] == "^" {
    base_start = operand_start(tokens, at)
    is_common_product = tokens[base_start..at].has("n") and tokens[next] != "n"
    if is_number(tokens[start]) and not is_common_product { return true }
    start = base_start
  }

  false
}

// Whether the operand that ends just before `end` is an exponent whose base has n.
fn is_exponent_of_n(tokens: [Text], end: Int) -> Bool {
  tokens[..operand_start(tokens, end)].find_last_where(token => token != "-") is some(at)
    and tokens[at] == "^"
    and tokens[operand_start(tokens, at)..at].has("n")
}

// Whether a formula leaves out a `*` where NOTES.md says that it may not.
pub fn is_unclear(text: Str) -> Bool {
  tokens = plain_tokens(text) else return true
  for at in 1..tokens.size {
    if not (ends_operand(tokens[at - 1]) and starts_operand(tokens[at])) { continue }
    is_base = tokens[at + 1..] is ["^", ..]
    follows_number = is_number(tokens[at - 1]) and not is_exponent_of_n(tokens, at)
    if is_number(tokens[at]) and (follows_number or not is_base) { return true }
    if may_extend_exponent(tokens, at) { return true }
  }

  false
}

pub fn value(formula: Formula, n: Int, k: Int = 0) -> Integer {
  match formula {
    :number(number) => number
    :n => Integer.from_int(n)
    :k => Integer.from_int(k)
    :negation(inner) => value(inner, n, k).neg()
    :sum(left, right) => value(left, n, k).add(value(right, n, k))
    :difference(left, right) => value(left, n, k).sub(value(right, n, k))
    :product(left, right) => value(left, n, k).mul(value(right, n, k))
    :power(base, exponent) =>
      value(base, n, k).pow(value(exponent, n, k).to_int() else panic("a huge exponent"))
  }
}

test "this reader follows the usual rules" {
  for (text, expected) in [
    ("10 - n - 2", 5),
    ("1 + 2n^2", 19),
    ("-n^2", -9),
    ("2^n^2", 512),
    ("2^n+1", 9),
    ("n -1", 2),
    ("n * -k", -15),
    ("(n+1)2^n(k-1)", 128),
    (`3·2^{2n} − 2×n`, 186),
    ("2ⁿ ⁺¹ – 3²𝑛", -11),
  ] {
    expect value(formula_in(text), 3, 5).to_int() == expected
  }

  expect meaning(
    each("", "n +", "+n", "()", "(n", "n)(", `(n}`, "n^*2", "x", "²", "2ⁿ⁺1", "2²^n", "2ⁿ⁾⁺⁽¹")
  ) is none
}

test "this reader agrees with the model" (sample: Sample, start: Start) {
  formula = formula_in(model.text_of(sample, start))
  for n in start..start + 5 { expect value(formula, n) == model.value_of(sample, start, n) }
}

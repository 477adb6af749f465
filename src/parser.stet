// Reads a formula as it's written in a textbook, such as `(2n + 7)3^n + 9`.
import big { Integer }
import scan { Scanner }
import system
import ./formula { Formula }
import ./signs

const digits = ascii_set("0123456789")
const lowercase_letters = ascii_set("abcdefghijklmnopqrstuvwxyz")
const ascii_letters = ascii_set_where(c => c.is_letter())

// Fails with a `scan.ParseError`, or with TooDeep if the nesting would overflow the stack.
pub fn parse(text: Str) -> Formula {
  parse_plain(signs.plain_text(text)) catch scan.ParseError(error) {
    command = latex_command_at(text, error.line, error.column) else fail error
    fail scan.ParseError { ..error, message: latex_reason(command, error.message) }
  }
}

// If a backslash was typed at this place, returns it with the letters or else the character after
// it.
fn latex_command_at(text: Str, line: Int, column: Int) -> Str? {
  var input = scan.new(text)
  for _ in 1..line {
    _ = input.eat_until('\n')
    _ = input.next()
  }

  for _ in 1..column { _ = input.next() }
  start = input.offset()
  if not input.eat(`\`) { return none }
  if input.eat_while(ascii_letters).is_empty() { _ = input.next() }
  input.text_since(start)
}

fn latex_reason(command: Str, usual_reason: Str) -> Text {
  only = `only \cdot and \times are read`
  if command is `\cdot` | `\times` {
    "{usual_reason} before '{command}' ({only}, each as a *)"
  } else {
    "a formula can't have '{command}', since {only}"
  }
}

fn parse_plain(plain_text: Str) -> Formula {
  var input = scan.new(plain_text)
  formula = parse_sum(edit input)
  if input.skip_to_token() is not none { fail unexpected(input, "an operator") }
  formula
}

fn parse_sum(edit input: Scanner) -> Formula {
  claim if succeeds { input.remaining() < old input.remaining() }

  var sum = parse_product(edit input)
  loop {
    decreases input.remaining()

    if input.eat_token("+") {
      sum = :sum(sum, parse_product(edit input))
    } else if input.eat_token("-") {
      sum = :difference(sum, parse_product(edit input))
    } else {
      return sum
    }
  }
}

fn parse_product(edit input: Scanner) -> Formula {
  claim if succeeds { input.remaining() < old input.remaining() }

  var product = parse_factor(edit input)
  loop {
    decreases input.remaining()

    if input.eat_token("*") or input.eat_token(`\cdot`) or input.eat_token(`\times`) {
      product = :product(product, parse_factor(edit input))
    } else if is_at_operand(edit input) {
      product = :product(product, parse_adjacent_factor(edit input, product))
    } else {
      return product
    }
  }
}

// Reads a factor that has no sign of multiplication before it. If it starts with a digit, it has to
// be a power, as in `n2^n`, since `n2` may be a pasted n² and `1 000` may be a thousand.
fn parse_adjacent_factor(edit input: Scanner, previous: Formula) -> Formula {
  claim if succeeds { input.remaining() < old input.remaining() }

  start = input.offset()
  starts_with_digit = input.peek_byte() is some('0'..='9')
  follows_digit = input.text_since(0).trim_end().bytes.last() is some('0'..='9')

  // It may follow an exponent, as in `n^2 3^n`. parse_factor has refused one whose base has no n.
  follows_number = follows_digit and not ends_in_power(previous)
  factor = parse_factor(edit input)
  if not starts_with_digit or (factor is :power(_, _) and not follows_number) { return factor }

  // An unknown character may have come between a base and its exponent.
  if not follows_number and unknown_character(input) is some(error) { fail error }
  fail input.error_at(start, "expected an operator before this number")
}

fn ends_in_power(product: Formula) -> Bool {
  match product {
    :product(_, last) | :negation(last) => ends_in_power(last)
    else => product is :power(_, _)
  }
}

// Reads a power with any minus signs before it. `-2^n` is `-(2^n)`, and `2^3^2` is `2^(3^2)`.
fn parse_factor(edit input: Scanner) -> Formula {
  max_depth 500
  claim if succeeds { input.remaining() < old input.remaining() }

  if input.eat_token("-") { return :negation(parse_factor(edit input)) }
  base = parse_operand(edit input)
  if is_at_raised(edit input) { return :power(base, parse_raised_exponent(edit input)) }
  if not input.eat_token("^") { return base }

  is_bare_number = is_at_signed_number(input)
  exponent = parse_factor(edit input)

  // Whoever writes `3^2n` probably means `3^(2n)`, though the usual rules make it `9n`. But
  // `n^2(n+1)` is common, and is always a product.
  may_go_on = is_at_operand(edit input) and (input.peek() == 'n' or not base.mentions(:n))
  if is_bare_number and may_go_on {
    fail input.error("it's unclear where the exponent ends, so write it as 3^(2n) or as 3^2*n")
  }

  :power(base, exponent)
}

// Reads a run of raised characters as if it were written on the line, in brackets of its own.
fn parse_raised_exponent(edit input: Scanner) -> Formula {
  claim input.remaining() <= old input.remaining()

  start = input.offset()
  while is_at_raised(edit input) {
    decreases input.remaining()

    _ = input.next()
  }

  run = input.text_since(start)
  in_brackets = "({signs.lowered_text(run)})"
  var lowered = scan.new(in_brackets)

  // A lowered run is all ASCII, so its offsets count the run's characters, after the added bracket.
  exponent = parse_factor(edit lowered) catch scan.ParseError(error) {
    before = run.first_chars(error.offset - 1)
    if before.size < run.size { fail input.error_at(start + before.size, error.message) }
    fail unknown_character(input) else input.error("the raised exponent is unfinished")
  }

  if not lowered.is_at_end() {
    // The bracket is the last sign that was read, but any spaces after it have been skipped too.
    before = run.first_chars(lowered.text_since(0).trim_end().size - 2)
    fail input.error_at(start + before.size, "this raised bracket closes no raised one")
  }

  if input.peek() == '^' {
    fail input.error("it's unclear what this ^ raises, so add brackets")
  }

  exponent
}

fn parse_operand(edit input: Scanner) -> Formula {
  claim if succeeds { input.remaining() < old input.remaining() }

  if input.eat_token("n") { return :n }
  if input.eat_token("k") { return :k }
  if input.eat_token("(") { return parse_until(edit input, ")") }
  if input.eat_token("[") { return parse_until(edit input, "]") }
  if input.eat_token("\{") { return parse_until(edit input, "}") }
  if is_at_raised(edit input) { fail input.error("a raised exponent needs a base before it") }

  number = Integer.parse_decimal(input.eat_word(digits), system.no_limit)
    else fail unexpected(input, "a number, n, k or an opening bracket")
  :number(number)
}

fn parse_until(edit input: Scanner, closing_bracket: Str) -> Formula {
  claim if succeeds { input.remaining() < old input.remaining() }

  inner = parse_sum(edit input)
  if not input.eat_token(closing_bracket) { fail unexpected(input, "'{closing_bracket}'") }
  inner
}

fn is_at_signed_number(input: Scanner) -> Bool {
  var ahead = copy input
  while ahead.eat_token("-") {}
  ahead.skip_to_token() is some('0'..='9')
}

fn is_at_operand(edit input: Scanner) -> Bool {
  input.skip_to_token() is some('0'..='9' | 'n' | 'k' | '(' | '[' | '{')
}

fn is_at_raised(edit input: Scanner) -> Bool {
  _ = input.skip_to_token()
  input.peek() is some(character) and signs.lowered(character) is not none
}

fn unexpected(input: Scanner, wanted: Str) -> scan.ParseError {
  unknown_character(input) else input.error(match input.peek() {
    some('/') => "a formula can't divide, so multiply it and the divisor by the denominator"
    some('!') => "a formula can't have a factorial"
    some('.') => "a formula can only have whole numbers"
    some('a'..='z' | 'A'..='Z') => "the only letters are n, and k for an unknown constant"
    else => "expected {wanted}"
  })
}

// Returns a refusal if an unknown character outside ASCII comes next. It may be invisible, so the
// reason gives its code.
fn unknown_character(input: Scanner) -> scan.ParseError? {
  var ahead = copy input
  if ahead.eat_token(`\`) { ahead.skip_while(lowercase_letters) }  // It may have split a `\times`.
  character = try ahead.peek()
  if Int(character) < 128 or signs.lowered(character) is not none { return none }

  // In an argument, a byte that isn't UTF-8 arrives as a stand-in, whose code would mislead.
  ahead.error(match system.raw_name_bytes("{character}") {
    [byte] => "the byte 0x{Int(byte).hex(2).upper_ascii()} isn't UTF-8"
    else => "a formula can't have the character U+{Int(character).hex(4).upper_ascii()}"
  })
}

// A formula is read the same with its pasted signs as with the plain ones in their place.
pub proof fn pasted_reads_as_plain(text: Str) {
  claim if parse(text) returns pasted {
    parse(signs.plain_text(text)) returns plain and pasted == plain
  } else {
    not (parse(signs.plain_text(text)) returns _)
  }
}

// Reads a formula as it's written in a textbook, such as `(2n + 7)3^n + 9`.
import big { Integer }
import scan { Scanner }
import system
import ./formula { Formula }
import ./latex
import ./mistake { Mistake, unexpected, unknown_character }
import ./signs

const digits = ascii_set("0123456789")

// Fails with a `scan.ParseError`, or with TooDeep if the nesting would overflow the stack. The
// functions below see only the plain text, and fail with a Mistake.
pub fn parse(text: Str) -> Formula {
  parse_plain(signs.plain_text(text)) catch Mistake(mistake) { fail mistake.as_typed(text) }
}

fn parse_plain(plain_text: Str) -> Formula {
  var input = scan.new(plain_text)
  formula = parse_sum(edit input)
  if input.skip_to_token() is not none { fail unexpected(input, "an operator") }
  formula
}

fn parse_sum(edit input: Scanner) -> Formula {
  claim if succeeds { input.remaining() < old input.remaining() }

  var sum = parse_product(edit input)
  loop {
    decreases input.remaining()

    if input.eat_token("+") {
      sum = :sum(sum, parse_product(edit input))
    } else if input.eat_token("-") {
      sum = :difference(sum, parse_product(edit input))
    } else {
      return sum
    }
  }
}

fn parse_product(edit input: Scanner) -> Formula {
  claim if succeeds { input.remaining() < old input.remaining() }

  var product = parse_factor(edit input)
  loop {
    decreases input.remaining()

    if input.eat_token("*") or latex.eat_times(edit input) {
      product = :product(product, parse_factor(edit input))
    } else if is_at_operand(edit input) {
      product = :product(product, parse_adjacent_factor(edit input, product))
    } else {
      return product
    }
  }
}

// Reads a factor that has no sign of multiplication before it. If it starts with a digit, it has to
// be a power, as in `n2^n`, since `n2` may be a pasted n² and `1 000` may be a thousand.
fn parse_adjacent_factor(edit input: Scanner, previous: Formula) -> Formula {
  claim if succeeds { input.remaining() < old input.remaining() }

  start = input.offset()
  starts_with_digit = input.peek_byte() is some('0'..='9')
  follows_digit = input.text_since(0).trim_end().bytes.last() is some('0'..='9')

  // It may follow an exponent, as in `n^2 3^n`. parse_factor has refused one whose base has no n.
  follows_number = follows_digit and not ends_in_power(previous)
  factor = parse_factor(edit input)
  if not starts_with_digit or (factor is :power(_, _) and not follows_number) { return factor }

  // An unknown character may have come between a base and its exponent.
  if not follows_number and unknown_character(input) is some(unknown) { fail unknown }
  fail Mistake.at(input, start, "expected an operator before this number")
}

fn ends_in_power(product: Formula) -> Bool {
  match product {
    :product(_, last) | :negation(last) => ends_in_power(last)
    else => product is :power(_, _)
  }
}

// Reads a power with any minus signs before it. `-2^n` is `-(2^n)`, and `2^3^2` is `2^(3^2)`.
fn parse_factor(edit input: Scanner) -> Formula {
  max_depth 500
  claim if succeeds { input.remaining() < old input.remaining() }

  if input.eat_token("-") { return :negation(parse_factor(edit input)) }
  base = parse_operand(edit input)
  if is_at_raised(edit input) { return :power(base, parse_raised_exponent(edit input)) }
  if not input.eat_token("^") { return base }

  is_bare_number = is_at_signed_number(input)
  exponent = parse_factor(edit input)

  // Whoever writes `3^2n` probably means `3^(2n)`, though the usual rules make it `9n`. But
  // `n^2(n+1)` is common, and is always a product.
  may_go_on = is_at_operand(edit input) and (input.peek() == 'n' or not base.mentions(:n))
  if is_bare_number and may_go_on {
    fail Mistake.here(
      input,
      "it's unclear where the exponent ends, so write it as 3^(2n) or as 3^2*n",
    )
  }

  :power(base, exponent)
}

// Reads a run of raised characters as if it were written on the line, in brackets of its own.
fn parse_raised_exponent(edit input: Scanner) -> Formula {
  claim input.remaining() <= old input.remaining()

  start = input.offset()
  while is_at_raised(edit input) {
    decreases input.remaining()

    _ = input.next()
  }

  run = input.text_since(start)
  exponent = parse_in_brackets(signs.lowered_text(run)) catch Mistake(inside) {
    before = run.first_chars(inside.position)
    if before.size < run.size { fail Mistake.at(input, start + before.size, inside.reason) }

    // The run ended too soon, unless an unknown character has cut it short.
    fail unknown_character(input) else Mistake.here(input, "the raised exponent is unfinished")
  }

  if input.peek() == '^' {
    fail Mistake.here(input, "it's unclear what this ^ raises, so add brackets")
  }

  exponent
}

// Reads a lowered run with brackets around it, so that it nests as deeply as `^( )` would. The
// position of a mistake doesn't count the opening one.
fn parse_in_brackets(lowered: Str) -> Formula {
  (opening, closing) = ("(", ")")
  text = "{opening}{lowered}{closing}"
  var input = scan.new(text)
  exponent = parse_factor(edit input) catch Mistake(found) {
    before = text.first_chars(found.position).trim_prefix(opening)
    fail Mistake { ..found, position: before.char_count() }
  }

  if input.is_at_end() { return exponent }

  // A bracket in the run has closed the added one. Only spaces have been read since.
  before = input.text_since(opening.size).trim_end().trim_suffix(closing)
  fail Mistake { position: before.char_count(), reason: "this raised bracket closes no raised one" }
}

fn parse_operand(edit input: Scanner) -> Formula {
  claim if succeeds { input.remaining() < old input.remaining() }

  if input.eat_token("n") { return :n }
  if input.eat_token("k") { return :k }
  if input.eat_token("(") { return parse_until(edit input, ")") }
  if input.eat_token("[") { return parse_until(edit input, "]") }
  if input.eat_token("\{") { return parse_until(edit input, "}") }
  if is_at_raised(edit input) {
    fail Mistake.here(input, "a raised exponent needs a base before it")
  }

  number = Integer.parse_decimal(input.eat_word(digits), system.no_limit)
    else fail unexpected(input, "a number, n, k or an opening bracket")
  :number(number)
}

fn parse_until(edit input: Scanner, closing_bracket: Str) -> Formula {
  claim if succeeds { input.remaining() < old input.remaining() }

  inner = parse_sum(edit input)
  if not input.eat_token(closing_bracket) { fail unexpected(input, "'{closing_bracket}'") }
  inner
}

fn is_at_signed_number(input: Scanner) -> Bool {
  var ahead = copy input
  while ahead.eat_token("-") {}
  ahead.skip_to_token() is some('0'..='9')
}

fn is_at_operand(edit input: Scanner) -> Bool {
  input.skip_to_token() is some('0'..='9' | 'n' | 'k' | '(' | '[' | '{')
}

fn is_at_raised(edit input: Scanner) -> Bool {
  _ = input.skip_to_token()
  input.peek() is some(character) and signs.lowered(character) is not none
}

// A formula is read the same with its pasted signs as with the plain ones in their place.
pub proof fn pasted_reads_as_plain(text: Str) {
  claim if parse(text) returns pasted {
    parse(signs.plain_text(text)) returns plain and pasted == plain
  } else {
    not (parse(signs.plain_text(text)) returns _)
  }
}

// Says where a formula can't be read, and why.
import scan { Scanner }
import system
import ./latex
import ./signs

// `position` is how many characters come before the mistake. Unlike an offset in bytes, that's the
// same in the plain text, which the parser reads, as in what was typed.
pub data Mistake { position: Size, reason: Text }

pub fn Mistake.at(input: Scanner, offset: Size, reason: Str) -> Mistake {
  Mistake { position: input.text_since(0).first_bytes(offset).char_count(), reason }
}

pub fn Mistake.here(input: Scanner, reason: Str) -> Mistake {
  Mistake.at(input, input.offset(), reason)
}

// Gives the mistake its line and column, and quotes any LaTeX command there as it was typed.
pub fn Mistake.as_typed(self, typed: Str) -> scan.ParseError {
  offset = typed.first_chars(@position).size
  scan.new(typed).error_at(offset, latex.reason_at(typed[offset..], @reason))
}

pub fn unexpected(input: Scanner, wanted: Str) -> Mistake {
  unknown_character(input) else Mistake.here(input, match input.peek() {
    some('/') => "a formula can't divide, so multiply it and the divisor by the denominator"
    some('!') => "a formula can't have a factorial"
    some('.') => "a formula can only have whole numbers"
    some('a'..='z' | 'A'..='Z') => "the only letters are n, and k for an unknown constant"
    else => "expected {wanted}"
  })
}

// Returns a mistake if an unknown character outside ASCII comes next. It may be invisible, so the
// reason gives its code.
pub fn unknown_character(input: Scanner) -> Mistake? {
  var ahead = copy input
  latex.skip_split_command(edit ahead)
  character = try ahead.peek()
  if Int(character) < 128 or signs.lowered(character) is not none { return none }

  // In an argument, a byte that isn't UTF-8 arrives as a stand-in, whose code would mislead.
  Mistake.here(ahead, match system.raw_name_bytes("{character}") {
    [byte] => "the byte 0x{Int(byte).hex(2).upper_ascii()} isn't UTF-8"
    else => "a formula can't have the character U+{Int(character).hex(4).upper_ascii()}"
  })
}

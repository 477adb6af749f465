// The characters that a worksheet, a web page or an equation editor puts in place of plain ones.

// Writes each pasted sign as the plain one that it stands for. One character becomes one, so a line
// and a column in the result are the same as in what was typed.
pub fn plain_text(typed: Str) -> Text {
  claim result.char_list() == typed.char_list().map(plain)

  Text.from_chars(typed.char_list().map(plain))
}

// Writes each pasted space as a plain one, and leaves the rest as it was typed.
pub fn with_plain_spaces(typed: Str) -> Text {
  Text.from_chars(typed.char_list().map(sign => if plain(sign) == ' ' { ' ' } else { sign }))
}

fn plain(sign: Char) -> Char {
  // What was typed in plain signs is left alone, and no line break comes or goes.
  claim result == sign or (Int(sign) >= 128 and result is '-' | '*' | ' ' | 'n' | 'k')

  match sign {
    '\u{2212}' | '\u{2013}' | '\u{2010}' | '\u{2011}' => '-'  // minus, en dash and two hyphens
    '\u{d7}' | '\u{b7}' | '\u{22c5}' => '*'                   // cross and two dots
    '\u{a0}' | '\u{202f}' | '\u{2009}' => ' '                 // two no-break spaces and a thin one
    '𝑛' => 'n'
    '𝑘' => 'k'
    else => sign
  }
}

// The character on the line that a raised one stands for, or none if this one isn't raised.
pub table lowered(sign: Char) -> Char? {
  '⁰'  => '0'
  '¹'  => '1'
  '²'  => '2'
  '³'  => '3'
  '⁴'  => '4'
  '⁵'  => '5'
  '⁶'  => '6'
  '⁷'  => '7'
  '⁸'  => '8'
  '⁹'  => '9'
  'ⁿ'  => 'n'
  '⁺'  => '+'
  '⁻'  => '-'
  '⁽'  => '('
  '⁾'  => ')'
  else => none
}

// Writes each raised character on the line. Here too, one character becomes one.
pub fn lowered_text(raised: Str) -> Text {
  claim result.char_list().size == raised.char_list().size

  Text.from_chars(raised.char_list().map(sign => lowered(sign) else sign))
}

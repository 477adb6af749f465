// The phrases, lines and paragraphs that several kinds of answer share.
import big { Integer }
import ./congruence { Linear, Progression }
import ./divisibility { Divisor }
import ./notation
import ./range { Parity, Range }
import ./subject { Subject }

pub table kind_of_n(parity: Parity) -> Str {
  :either => "n"
  :odd    => "odd n"
  :even   => "even n"
}

pub fn condition(range: Range) -> Text { "{kind_of_n(range.parity)} >= {range.start}" }

pub fn range_of(subject: Subject) -> Text { "every {condition(subject.range)}" }

pub fn is_everything(constants: Progression) -> Bool { constants.step.to_int() == 1 }

pub fn members(constants: Progression) -> Text {
  "k = {notation.linear(Linear { fixed: constants.least, per_k: constants.step }, "j")}"
}

pub fn opening(subject: Subject, expansion: Str) -> Text {
  """
    Proof, by induction on n. Let f(n) = {subject.text()}. Multiplied out,
        f(n) = {expansion}
    """
}

pub fn value_lines(range: Range, values: [Integer]) -> Text {
  indented(List.filled_by(values.size, i => "f({range.nth(i)}) = {values[i]}"))
}

pub fn cases(range: Range, values: [Integer], divisor: Divisor) -> Text {
  indented(List.filled_by(values.size, i => division_line("f", range.nth(i), values[i], divisor)))
}

// Writes a line such as `f(2) = 45 = 9 * 5`, or `f(2) = 47 = 9 * 5 + 2`.
pub fn division_line(name: Str, n: Integer, value: Integer, divisor: Divisor) -> Text {
  division = divisibility.divide(value, divisor)
  remainder = if division.remainder.is_zero() { "" } else { " + {division.remainder}" }
  "{name}({n}) = {value} = {divisor} * {notation.factor(division.quotient)}{remainder}"
}

pub fn indented(lines: [Text]) -> Text { lines.map(line => "    {line}").join("\n") }

pub fn paragraphs(texts: [Text]) -> Text { texts.join("\n\n") }

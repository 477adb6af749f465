// What a question is about: the formula that the teacher typed, and the range.
import big { Integer }
import ./formula { Formula }
import ./parser
import ./signs

// `start` is the first n in the range.
pub type Subject {
  pub readonly typed: Text,
  pub readonly formula: Formula,
  pub readonly start: Integer,
}
  claim parser.parse(@typed) == @formula

pub fn Subject.read(typed: Str, start: Integer) -> Subject {
  claim if succeeds { result.is_about(typed, start) }

  Subject { typed, formula: parser.parse(typed), start }
}

pub spec fn Subject.is_about(self, typed: Str, start: Integer) -> Bool {
  @typed == typed and @start == start
}

// The formula as an answer quotes it, on one line.
pub fn Subject.text(self) -> Text { signs.with_plain_spaces(@typed).words().list().join(" ") }

// What a question is about: the formula that the teacher typed, and the range.
import ./formula { Formula }
import ./parser
import ./range { Range }
import ./signs

pub type Subject {
  pub readonly typed: Text,
  pub readonly formula: Formula,
  pub readonly range: Range,
}
  claim parser.parse(@typed) == @formula

pub fn Subject.read(typed: Str, range: Range) -> Subject {
  claim if succeeds { result.is_about(typed, range) }

  Subject { typed, formula: parser.parse(typed), range }
}

pub spec fn Subject.is_about(self, typed: Str, range: Range) -> Bool {
  @typed == typed and @range == range
}

// The formula as an answer quotes it, on one line.
pub fn Subject.text(self) -> Text { signs.with_plain_spaces(@typed).words().list().join(" ") }

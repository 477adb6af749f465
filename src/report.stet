// Words each answer and its proof. Nothing is decided here.
import big { Integer }
import ./divisibility { Divisor }
import ./induction { Counterexample, Induction }
import ./largest { Largest }
import ./notation
import ./recurrence { Recurrence }

// The formula as the teacher typed it, and the first n in the range.
pub data Subject { text: Text, start: Integer }

fn Subject.range(self) -> Text { "every n >= {@start}" }

pub fn true_claim(subject: Subject, divisor: Divisor, induction: Induction) -> Text {
  paragraphs([
    "True: {subject.text} is divisible by {divisor} for {subject.range()}.",
    proof_text(subject, divisor, induction),
  ])
}

pub fn false_claim(subject: Subject, divisor: Divisor, example: Counterexample) -> Text {
  last_case = indented([division_line(example.n, example.value, divisor)])
  earlier = if example.earlier_values.is_empty() {
    "That is the first n in the range."
  } else {
    "It holds for each n before that:\n{cases(subject.start, example.earlier_values, divisor)}"
  }

  paragraphs([
    "False: {subject.text} is not always divisible by {divisor} for n >= {subject.start}.",
    "The smallest counterexample is n = {example.n}. With f(n) = {subject.text},\n{last_case}",
    earlier,
  ])
}

pub fn largest_divisor(subject: Subject, largest: Largest) -> Text {
  divisor = largest.divisor else return paragraphs([
    "No largest: {subject.text} is 0 for {subject.range()}, so every number divides it.",
    proof_text(subject, Integer.from_int(1), largest.induction),
  ])

  paragraphs([
    "The largest number that divides {subject.text} for {subject.range()} is {divisor}.",
    proof_text(subject, divisor, largest.induction),
    """
      No larger number does. It would have to divide all the starting values, and
      their greatest common divisor is {divisor}.
      """,
  ])
}

fn proof_text(subject: Subject, divisor: Divisor, induction: Induction) -> Text {
  if induction.values.is_empty() { return cancellation(subject) }
  paragraphs([
    opening(subject, notation.expansion(induction.sum, subject.start)),
    recurrence_section(subject, induction.recurrence),
    "Starting cases.\n{cases(subject.start, induction.values, divisor)}",
    step_section(subject, induction.recurrence, divisor),
  ])
}

fn cancellation(subject: Subject) -> Text {
  """
    Proof. Let f(n) = {subject.text}. Multiplied out, all its terms cancel, so
        f(n) = 0
    This recurrence needs no starting cases, and 0 is a multiple of every number.
    """
}

fn opening(subject: Subject, expansion: Str) -> Text {
  """
    Proof, by induction on n. Let f(n) = {subject.text}. Multiplied out,
        f(n) = {expansion}
    """
}

fn recurrence_section(subject: Subject, recurrence: Recurrence) -> Text {
  var polynomial = notation.characteristic_sum(recurrence)
  if recurrence.roots.size > 1 {
    polynomial = "{notation.characteristic_factors(recurrence)} = {polynomial}"
  }

  """
    Recurrence. A term n^d * b^n obeys any recurrence whose characteristic
    polynomial has the factor (x - b)^(d+1), and a term with no power has b = 1.
    So every term of f obeys the one whose polynomial is
        {polynomial}
    That is, for {subject.range()},
        {notation.equation(recurrence)}
    """
}

fn step_section(subject: Subject, recurrence: Recurrence, divisor: Divisor) -> Text {
  order = recurrence.weights.size
  (supposed, them) = match order {
    1 => ("f(n) is a multiple", "it")
    2 => ("f(n) and f(n+1) are multiples", "them")
    3 => ("f(n), f(n+1) and f(n+2) are multiples", "them")
    else => ("f(n), f(n+1), ..., {notation.value_name(order - 1)} are multiples", "them")
  }

  combination = if order == 1 { "a whole multiple" } else { "a sum of whole multiples" }
  """
    Step. Suppose that {supposed} of {divisor}.
    By the recurrence, {notation.value_name(order)} is {combination} of {them}, so it is
    a multiple of {divisor} too. Hence {divisor} divides f(n) for {subject.range()}.
    """
}

fn cases(start: Integer, values: [Integer], divisor: Divisor) -> Text {
  indented(List.filled_by(values.size, i => division_line(start.add_int(i), values[i], divisor)))
}

// Writes a line such as `f(2) = 45 = 9 * 5`, or `f(2) = 47 = 9 * 5 + 2`.
fn division_line(n: Integer, value: Integer, divisor: Divisor) -> Text {
  division = divisibility.divide(value, divisor)
  remainder = if division.remainder.is_zero() { "" } else { " + {division.remainder}" }
  "f({n}) = {value} = {divisor} * {notation.factor(division.quotient)}{remainder}"
}

fn indented(lines: [Text]) -> Text { lines.map(line => "    {line}").join("\n") }

fn paragraphs(texts: [Text]) -> Text { texts.join("\n\n") }

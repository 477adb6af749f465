// Words the usual proof, which goes by a recurrence and its starting cases.
import big { Integer }
import ./congruence { Linear, Progression }
import ./constant { Family, allows }
import ./divisibility { Divisor, Whole, divides }
import ./induction { Induction, always_divides }
import ./notation
import ./range { Stride }
import ./recurrence { Recurrence }
import ./subject { Subject }
import ./wording {
  cases, indented, is_everything, members, opening, paragraphs, range_of, value_lines,
}

pub fn of_claim(subject: Subject, divisor: Divisor, induction: Induction) -> Text {
  proved require always_divides(divisor.value(), subject.formula, subject.range, 0)
  proved require induction.is_for(subject.formula, subject.range, 0)

  lay_out(
    subject,
    :multiple_of(divisor),
    notation.expansion(induction.sum, subject.range.start),
    induction.recurrence,
    "Starting cases.\n{cases(subject.range, induction.values, divisor)}",
  )
}

// Terms such as `n * 0^n` are 0 throughout the range, though they don't cancel.
pub fn of_zero(subject: Subject, induction: Induction) -> Text {
  lay_out(
    subject,
    :zero,
    notation.expansion(induction.sum, subject.range.start),
    induction.recurrence,
    "Starting cases.\n{value_lines(subject.range, induction.values)}",
  )
}

pub fn of_family(subject: Subject, divisor: Divisor, family: Family, found: Progression) -> Text {
  proved require every k: Whole {
    if found.has(k.value) { allows(family.values, divisor.value(), k.value) }
  }

  heading = if is_everything(found) {
    "Starting cases."
  } else {
    "Starting cases, with {members(found)}."
  }

  lines = List.filled_by(family.values.size, i => {
    "f({subject.range.nth(i)}) = {factored(family.values[i], found, divisor)}"
  })

  lay_out(
    subject,
    :multiple_of(divisor),
    notation.expansion_with_k(family.parts.fixed, family.parts.per_k, subject.range.start),
    family.recurrence,
    "{heading}\n{indented(lines)}",
  )
}

// Shows that a value is a multiple for all these constants, as in `k + 19 = 9j + 27 = 9 * (j + 3)`.
fn factored(value: Linear, found: Progression, divisor: Divisor) -> Text {
  proved require every k: Whole {
    if found.has(k.value) { divides(divisor.value(), value.at(k.value)) }
  }

  proof value.divides_along(found, divisor.value())
  letter = if is_everything(found) { "k" } else { "j" }
  substituted = value.along(found)
  quotient = Linear {
    fixed: exact_quotient(substituted.fixed, divisor),
    per_k: exact_quotient(substituted.per_k, divisor),
  }

  cofactor = notation.linear(quotient, letter)
  is_one_factor = not cofactor.contains(" ") and not cofactor.starts_with("-")
  var forms: List<Text> = [
    notation.linear(value, "k"),
    notation.linear(substituted, letter),
    if is_one_factor { "{divisor} * {cofactor}" } else { "{divisor} * ({cofactor})" },
  ]
  forms.dedup()
  forms.join(" = ")
}

fn exact_quotient(number: Integer, divisor: Divisor) -> Integer {
  proved require divides(divisor.value(), number.value())

  divisibility.divide(number, divisor).quotient
}

// What a proof shows every value to be.
type Goal = multiple_of(Divisor) | zero

fn lay_out(
  subject: Subject,
  goal: Goal,
  expansion: Str,
  recurrence: Recurrence,
  take starting_cases: Text,
) -> Text {
  if recurrence.weights.is_empty() { return cancellation(subject) }
  paragraphs([
    opening(subject, expansion),
    recurrence_section(subject, recurrence),
    starting_cases,
    step_section(subject, recurrence, goal),
  ])
}

fn cancellation(subject: Subject) -> Text {
  """
    Proof. Let f(n) = {subject.text()}. Multiplied out, all its terms cancel, so
        f(n) = 0
    This recurrence needs no starting cases, and 0 is a multiple of every number.
    """
}

fn recurrence_section(subject: Subject, recurrence: Recurrence) -> Text {
  var polynomial = notation.characteristic_sum(recurrence)
  if recurrence.roots.size > 1 {
    polynomial = "{notation.characteristic_factors(recurrence)} = {polynomial}"
  }

  reason = if recurrence.stride == 1 {
    """
      Recurrence. A term n^d * b^n obeys any recurrence whose characteristic
      polynomial has the factor (x - b)^(d+1), and a term with no power has b = 1.
      So every term of f obeys the one whose polynomial is
      """
  } else {
    """
      Recurrence, in steps of 2. A term n^d * b^n obeys any recurrence whose
      characteristic polynomial has the factor (x - b^2)^(d+1), and a term with no
      power has b = 1. So every term of f obeys the one whose polynomial is
      """
  }

  """
    {reason}
        {polynomial}
    That is, for {range_of(subject)},
        {notation.equation(recurrence)}
    """
}

fn step_section(subject: Subject, recurrence: Recurrence, goal: Goal) -> Text {
  order = recurrence.weights.size
  supposed = supposed_values(order, recurrence.stride)
  next = notation.value_name(recurrence.stride * order)
  (are, multiples, combination) = if order == 1 {
    ("is", "a multiple", "a whole multiple of it")
  } else {
    ("are", "multiples", "a sum of whole multiples of them")
  }

  match goal {
    :multiple_of(divisor) => """
      Step. Suppose that {supposed} {are} {multiples} of {divisor}.
      By the recurrence, {next} is {combination}, so it is
      a multiple of {divisor} too. Hence {divisor} divides f(n) for {range_of(subject)}.
      """
    :zero => """
      Step. Suppose that {supposed} {are} 0.
      By the recurrence, {next} is 0 too. Hence f(n) = 0 for {range_of(subject)}.
      """
  }
}

fn supposed_values(order: Size, stride: Stride) -> Text {
  second = notation.value_name(stride)
  last = notation.value_name(stride * (order - 1))
  match order {
    1 => "f(n)"
    2 => "f(n) and {second}"
    3 => "f(n), {second} and {last}"
    else => "f(n), {second}, ..., {last}"
  }
}

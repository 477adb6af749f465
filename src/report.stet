// Words each answer and its proof. Nothing is decided here: whoever asks for a text has to prove
// that what it says is true of the subject that it quotes.
import big { Integer }
import ./classroom { Proof, max_lemmas }
import ./congruence { Linear, Progression }
import ./constant { Family, Solution, allows, are_constants }
import ./divisibility { Divisor, Whole, divides }
import ./expansion { is_expansion }
import ./induction { Counterexample, Induction, always_divides, is_always_whole }
import ./largest { Largest, is_gcd, is_largest }
import ./notation
import ./range { Parity, Range, Stride }
import ./recurrence { Recurrence }
import ./subject { Subject }

table kind_of_n(parity: Parity) -> Str {
  :either => "n"
  :odd    => "odd n"
  :even   => "even n"
}

fn condition(range: Range) -> Text { "{kind_of_n(range.parity)} >= {range.start}" }

fn range_of(subject: Subject) -> Text { "every {condition(subject.range)}" }

pub fn true_claim(
  subject: Subject,
  divisor: Divisor,
  induction: Induction,
  is_classroom: Bool,
) -> Text {
  proved require subject.formula.ignores_k()
  proved require always_divides(divisor.value(), subject.formula, subject.range, 0)
  proved require induction.is_for(subject.formula, subject.range, 0)

  paragraphs([
    "True: {subject.text()} is divisible by {divisor} for {range_of(subject)}.",
    proof_text(subject, divisor, induction, is_classroom).text,
  ])
}

pub fn false_claim(subject: Subject, divisor: Divisor, example: Counterexample) -> Text {
  proved require subject.formula.ignores_k()
  proved require is_always_whole(subject.formula, subject.range.start.value(), 0)
  proved require example.is_smallest(subject.formula, subject.range, divisor.value())

  last_case = indented([division_line("f", example.n, example.value, divisor)])
  earlier = if example.earlier_values.is_empty() {
    "That is the first n in the range."
  } else {
    lines = cases(subject.range, example.earlier_values, divisor)
    "It holds for each {kind_of_n(subject.range.parity)} before that:\n{lines}"
  }

  paragraphs([
    "False: {subject.text()} is not always divisible by {divisor} for {condition(subject.range)}.",
    "The smallest counterexample is n = {example.n}. With f(n) = {subject.text()},\n{last_case}",
    earlier,
  ])
}

pub fn largest_divisor(subject: Subject, largest: Largest, is_classroom: Bool) -> Text {
  proved require subject.formula.ignores_k()
  proved require is_largest(largest.divisor, subject.formula, subject.range, 0)
  proved require largest.induction.is_for(subject.formula, subject.range, 0)
  proved require if largest.divisor is some(gcd) { is_gcd(gcd.value(), largest.induction.values) }

  divisor = largest.divisor else return paragraphs([
    "No largest: {subject.text()} is 0 for {range_of(subject)}, so every number divides it.",
    proof_of_zero(subject, largest.induction),
  ])

  written = proof_text(subject, divisor, largest.induction, is_classroom)
  paragraphs([
    "The largest number that divides {subject.text()} for {range_of(subject)} is {divisor}.",
    written.text,
    no_larger(subject, divisor, largest.induction.values, written.is_classroom),
  ])
}

fn no_larger(subject: Subject, divisor: Divisor, values: [Integer], is_classroom: Bool) -> Text {
  proved require is_gcd(divisor.value(), values)

  if is_classroom {
    lines = value_lines(subject.range, largest.deciding_values(values, divisor))
    return "No larger number does, since {divisor} is the greatest common divisor of\n{lines}"
  }

  """
    No larger number does. It would have to divide all the starting values, and
    their greatest common divisor is {divisor}.
    """
}

pub fn constants(subject: Subject, divisor: Divisor, solution: Solution) -> Text {
  proved require are_constants(
    solution.constants(),
    divisor.value(),
    subject.formula,
    subject.range,
  )
  proved require solution.is_narrowed(divisor.value())
  proved require every k: Whole { solution.is_for(subject.formula, subject.range, k.value) }

  statement = "{subject.text()} divisible by {divisor} for {range_of(subject)}"
  needs = "these values have to be multiples of {divisor}:\n{narrowing(subject, solution)}"
  :solved(found, family) = solution.outcome
    else return paragraphs(["No k makes {statement}.", "With f(n) = {subject.text()}, {needs}"])

  proof_for_all = family_proof(subject, divisor, family, found)
  if is_everything(found) {
    return paragraphs(["Every whole number k makes {statement}.", proof_for_all])
  }

  paragraphs([
    """
      k = {found.least} makes {statement}.
      The constants that do are exactly {members(found)}, for any whole number j.
      """,
    proof_for_all,
    "No other k works, since {needs}",
  ])
}

fn is_everything(constants: Progression) -> Bool { constants.step.to_int() == 1 }

fn members(constants: Progression) -> Text {
  "k = {notation.linear(Linear { fixed: constants.least, per_k: constants.step }, "j")}"
}

// Lists the starting values that rule out some constant, each with the constants that are left.
fn narrowing(subject: Subject, solution: Solution) -> Text {
  var lines = List<Text>()
  for i, value in solution.values() {
    equation = "f({subject.range.nth(i)}) = {notation.linear(value, "k")}"
    left = solution.candidates.get(i + 1) else {
      lines.push("{equation}, which leaves no k")
      break
    }

    if left != solution.candidates[i] { lines.push("{equation}, which leaves {members(left)}") }
  }

  indented(lines)
}

fn family_proof(subject: Subject, divisor: Divisor, family: Family, found: Progression) -> Text {
  proved require every k: Whole {
    if found.has(k.value) { allows(family.values, divisor.value(), k.value) }
  }

  if family.values.is_empty() { return cancellation(subject) }
  heading = if is_everything(found) {
    "Starting cases."
  } else {
    "Starting cases, with {members(found)}."
  }

  lines = List.filled_by(family.values.size, i => {
    "f({subject.range.nth(i)}) = {factored(family.values[i], found, divisor)}"
  })

  paragraphs([
    opening(subject, notation.expansion_with_k(family.fixed, family.per_k, subject.range.start)),
    recurrence_section(subject, family.recurrence),
    "{heading}\n{indented(lines)}",
    step_section(subject, family.recurrence, divisor),
  ])
}

// Shows that a value is a multiple for all these constants, as in `k + 19 = 9j + 27 = 9 * (j + 3)`.
fn factored(value: Linear, found: Progression, divisor: Divisor) -> Text {
  proved require every k: Whole {
    if found.has(k.value) { divides(divisor.value(), value.at(k.value)) }
  }

  proof value.divides_along(found, divisor.value())
  letter = if is_everything(found) { "k" } else { "j" }
  substituted = value.along(found)
  quotient = Linear {
    fixed: exact_quotient(substituted.fixed, divisor),
    per_k: exact_quotient(substituted.per_k, divisor),
  }

  cofactor = notation.linear(quotient, letter)
  is_one_factor = not cofactor.contains(" ") and not cofactor.starts_with("-")
  var forms: List<Text> = [
    notation.linear(value, "k"),
    notation.linear(substituted, letter),
    if is_one_factor { "{divisor} * {cofactor}" } else { "{divisor} * ({cofactor})" },
  ]
  forms.dedup()
  forms.join(" = ")
}

fn exact_quotient(number: Integer, divisor: Divisor) -> Integer {
  proved require divides(divisor.value(), number.value())

  divisibility.divide(number, divisor).quotient
}

// `is_classroom` is false for the usual proof, even if a classroom one was asked for.
data ProofText { text: Text, is_classroom: Bool = false }

fn proof_text(
  subject: Subject,
  divisor: Divisor,
  induction: Induction,
  is_classroom: Bool,
) -> ProofText {
  proved require always_divides(divisor.value(), subject.formula, subject.range, 0)
  proved require induction.is_for(subject.formula, subject.range, 0)
  claim before classroom_text(_, found) { found.divisor == divisor }
  claim before usual_proof(_, shown_divisor, _) { shown_divisor == divisor }
  claim if is_classroom and not induction.sum.is_empty() {
    result.is_classroom or classroom.find returned none
  }

  // Either way, the proof is given whole.
  claim if result.is_classroom {
    any classroom_text(_, _) returned words { words == result.text }
  } else {
    any usual_proof(_, _, _) returned words { result.text.ends_with(words) }
  }

  if not is_classroom or induction.sum.is_empty() {
    return ProofText { text: usual_proof(subject, divisor, induction) }
  }

  if classroom.find(induction.sum, subject.range, divisor) is some(found) {
    return ProofText { text: classroom_text(subject, found), is_classroom: true }
  }

  notice = "A classroom proof would need more than {max_lemmas} lemmas, so here is the usual proof."
  ProofText { text: "{notice}\n\n{usual_proof(subject, divisor, induction)}" }
}

fn usual_proof(subject: Subject, divisor: Divisor, induction: Induction) -> Text {
  proved require always_divides(divisor.value(), subject.formula, subject.range, 0)
  proved require induction.is_for(subject.formula, subject.range, 0)

  if induction.values.is_empty() { return cancellation(subject) }
  paragraphs([
    opening(subject, notation.expansion(induction.sum, subject.range.start)),
    recurrence_section(subject, induction.recurrence),
    "Starting cases.\n{cases(subject.range, induction.values, divisor)}",
    step_section(subject, induction.recurrence, divisor),
  ])
}

fn classroom_text(subject: Subject, found: Proof) -> Text {
  proved require found.is_sound(subject.range)
  proved require found.lemma_count() <= max_lemmas
  proved require is_expansion(found.sum, subject.formula, subject.range.start.value(), 0)

  var texts = lemma_texts(subject, found)
  lemma_count = texts.size
  texts.push(opening(subject, notation.expansion(found.sum, subject.range.start)))
  texts.push(base_case_and_step(subject, "f", found, lemma_count))
  paragraphs(texts)
}

// One text for each lemma that a proof rests on, and each before the one that uses it.
fn lemma_texts(subject: Subject, found: Proof) -> List<Text> {
  :by_lemma(lemma, _, _) = found.ending else return []
  var texts = lemma_texts(subject, lemma)
  number = texts.size + 1
  name = lemma_name(number)
  texts.push("""
    Lemma {number}. {lemma.divisor} divides {name}(n) for {range_of(subject)}, where
        {name}(n) = {notation.expansion(lemma.sum, subject.range.start)}

    {base_case_and_step(subject, name, lemma, number - 1)}
    """)
  texts
}

fn lemma_name(number: Int) -> Text { "g_{number}" }

// `name` is what the proof's formula is called, and `lemma_number` is that of the lemma it uses.
fn base_case_and_step(subject: Subject, name: Str, found: Proof, lemma_number: Int) -> Text {
  (start, divisor) = (subject.range.start, found.divisor)
  next = "{name}(n+{subject.range.stride()})"
  in_f = (found.multiplier, "{name}(n)")
  in_a = (found.multiplier, "a")
  var supposed = "{name}(n) = {notation.multiple(divisor, "a")}, for a whole number a."
  var forms: List<Text> = [
    notation.expansion(found.next, start),
    notation.combination([in_f], found.rest, start),
  ]

  match found.ending {
    :direct(quotient) => forms.push("{divisor}({notation.combination([in_a], quotient, start)})")
    :by_lemma(lemma, factor, share) => {
      g = "{lemma_name(lemma_number)}(n)"
      multiple = notation.multiple(lemma.divisor, "b")
      supposed.add("\nBy Lemma {lemma_number}, {g} = {multiple}, for a whole number b.")
      forms.push(notation.combination([in_f, (factor, g)], [], start))
      forms.push("{divisor}({notation.combination([in_a, (share, "b")], [], start)})")
    }
  }

  """
    Base case.
    {indented([division_line(name, start, found.first_value, divisor)])}

    Step. Suppose that {supposed} Then
    {equalities(next, forms)}
    So {divisor} divides {next} too. Hence {divisor} divides {name}(n) for {range_of(subject)}.
    """
}

// Writes that `left` equals each form, with the equals signs below each other.
fn equalities(left: Str, forms: [Text]) -> Text {
  blank = " ".repeat(left.size)
  indented(List.filled_by(forms.size, i => "{if i == 0 { left } else { blank }} = {forms[i]}"))
}

// Terms such as `n * 0^n` are 0 throughout the range, though they don't cancel.
fn proof_of_zero(subject: Subject, induction: Induction) -> Text {
  (order, stride) = (induction.values.size, induction.recurrence.stride)
  if order == 0 { return cancellation(subject) }
  paragraphs([
    opening(subject, notation.expansion(induction.sum, subject.range.start)),
    recurrence_section(subject, induction.recurrence),
    "Starting cases.\n{value_lines(subject.range, induction.values)}",
    """
      Step. Suppose that {supposed_values(order, stride)} {if order == 1 { "is" } else { "are" }} 0.
      By the recurrence, {notation.value_name(stride * order)} is 0 too. Hence f(n) = 0 for {range_of(subject)}.
      """,
  ])
}

fn cancellation(subject: Subject) -> Text {
  """
    Proof. Let f(n) = {subject.text()}. Multiplied out, all its terms cancel, so
        f(n) = 0
    This recurrence needs no starting cases, and 0 is a multiple of every number.
    """
}

fn opening(subject: Subject, expansion: Str) -> Text {
  """
    Proof, by induction on n. Let f(n) = {subject.text()}. Multiplied out,
        f(n) = {expansion}
    """
}

fn recurrence_section(subject: Subject, recurrence: Recurrence) -> Text {
  var polynomial = notation.characteristic_sum(recurrence)
  if recurrence.roots.size > 1 {
    polynomial = "{notation.characteristic_factors(recurrence)} = {polynomial}"
  }

  reason = if recurrence.stride == 1 {
    """
      Recurrence. A term n^d * b^n obeys any recurrence whose characteristic
      polynomial has the factor (x - b)^(d+1), and a term with no power has b = 1.
      So every term of f obeys the one whose polynomial is
      """
  } else {
    """
      Recurrence, in steps of 2. A term n^d * b^n obeys any recurrence whose
      characteristic polynomial has the factor (x - b^2)^(d+1), and a term with no
      power has b = 1. So every term of f obeys the one whose polynomial is
      """
  }

  """
    {reason}
        {polynomial}
    That is, for {range_of(subject)},
        {notation.equation(recurrence)}
    """
}

fn step_section(subject: Subject, recurrence: Recurrence, divisor: Divisor) -> Text {
  (order, stride) = (recurrence.weights.size, recurrence.stride)
  (are_multiples, combination) = if order == 1 {
    ("is a multiple", "a whole multiple of it")
  } else {
    ("are multiples", "a sum of whole multiples of them")
  }

  """
    Step. Suppose that {supposed_values(order, stride)} {are_multiples} of {divisor}.
    By the recurrence, {notation.value_name(stride * order)} is {combination}, so it is
    a multiple of {divisor} too. Hence {divisor} divides f(n) for {range_of(subject)}.
    """
}

fn supposed_values(order: Size, stride: Stride) -> Text {
  second = notation.value_name(stride)
  last = notation.value_name(stride * (order - 1))
  match order {
    1 => "f(n)"
    2 => "f(n) and {second}"
    3 => "f(n), {second} and {last}"
    else => "f(n), {second}, ..., {last}"
  }
}

fn value_lines(range: Range, values: [Integer]) -> Text {
  indented(List.filled_by(values.size, i => "f({range.nth(i)}) = {values[i]}"))
}

fn cases(range: Range, values: [Integer], divisor: Divisor) -> Text {
  indented(List.filled_by(values.size, i => division_line("f", range.nth(i), values[i], divisor)))
}

// Writes a line such as `f(2) = 45 = 9 * 5`, or `f(2) = 47 = 9 * 5 + 2`.
fn division_line(name: Str, n: Integer, value: Integer, divisor: Divisor) -> Text {
  division = divisibility.divide(value, divisor)
  remainder = if division.remainder.is_zero() { "" } else { " + {division.remainder}" }
  "{name}({n}) = {value} = {divisor} * {notation.factor(division.quotient)}{remainder}"
}

fn indented(lines: [Text]) -> Text { lines.map(line => "    {line}").join("\n") }

fn paragraphs(texts: [Text]) -> Text { texts.join("\n\n") }

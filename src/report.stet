// Words each answer. Nothing is decided here: whoever asks for a text has chosen its proof, and has
// to prove that what it says is true of the subject that it quotes.
import big { Integer }
import ./classroom { max_lemmas }
import ./classroom_proof
import ./constant { Solution, are_constants }
import ./divisibility { Divisor, Whole }
import ./induction { Counterexample, Induction, always_divides, is_always_whole }
import ./largest { is_gcd, is_largest }
import ./notation
import ./proof_choice { Choice }
import ./subject { Subject }
import ./usual_proof
import ./wording {
  cases, condition, division_line, indented, is_everything, kind_of_n, members, paragraphs,
  range_of, value_lines,
}

pub fn true_claim(
  subject: Subject,
  divisor: Divisor,
  induction: Induction,
  choice: Choice,
) -> Text {
  proved require subject.formula.ignores_k()
  proved require always_divides(divisor.value(), subject.formula, subject.range, 0)
  proved require induction.is_for(subject.formula, subject.range, 0)
  proved require choice.is_for(subject, divisor)

  paragraphs([
    "True: {subject.text()} is divisible by {divisor} for {range_of(subject)}.",
    proof_text(subject, divisor, induction, choice),
  ])
}

fn proof_text(subject: Subject, divisor: Divisor, induction: Induction, choice: Choice) -> Text {
  proved require always_divides(divisor.value(), subject.formula, subject.range, 0)
  proved require induction.is_for(subject.formula, subject.range, 0)
  proved require choice.is_for(subject, divisor)
  claim before classroom_proof.text(_, found) { found.divisor == divisor }
  claim before usual_proof.of_claim(_, shown_divisor, _) { shown_divisor == divisor }

  // Either way, the proof is given whole.
  claim if choice is :classroom(_) {
    any classroom_proof.text(_, _) returned words { words == result }
  } else {
    any usual_proof.of_claim(_, _, _) returned words { result.ends_with(words) }
  }

  match choice {
    :usual => usual_proof.of_claim(subject, divisor, induction)
    :classroom(found) => classroom_proof.text(subject, found)
    :too_many_lemmas => """
      A classroom proof would need more than {max_lemmas} lemmas, so here is the usual proof.

      {usual_proof.of_claim(subject, divisor, induction)}
      """
  }
}

pub fn false_claim(subject: Subject, divisor: Divisor, example: Counterexample) -> Text {
  proved require subject.formula.ignores_k()
  proved require is_always_whole(subject.formula, subject.range.start.value(), 0)
  proved require example.is_smallest(subject.formula, subject.range, divisor.value())

  last_case = indented([division_line("f", example.n, example.value, divisor)])
  earlier = if example.earlier_values.is_empty() {
    "That is the first n in the range."
  } else {
    lines = cases(subject.range, example.earlier_values, divisor)
    "It holds for each {kind_of_n(subject.range.parity)} before that:\n{lines}"
  }

  paragraphs([
    "False: {subject.text()} is not always divisible by {divisor} for {condition(subject.range)}.",
    "The smallest counterexample is n = {example.n}. With f(n) = {subject.text()},\n{last_case}",
    earlier,
  ])
}

pub fn no_largest(subject: Subject, induction: Induction) -> Text {
  proved require subject.formula.ignores_k()
  proved require is_largest(none, subject.formula, subject.range, 0)
  proved require induction.is_for(subject.formula, subject.range, 0)

  paragraphs([
    "No largest: {subject.text()} is 0 for {range_of(subject)}, so every number divides it.",
    usual_proof.of_zero(subject, induction),
  ])
}

pub fn largest_divisor(
  subject: Subject,
  divisor: Divisor,
  induction: Induction,
  choice: Choice,
) -> Text {
  proved require subject.formula.ignores_k()
  proved require is_largest(divisor, subject.formula, subject.range, 0)
  proved require induction.is_for(subject.formula, subject.range, 0)
  proved require is_gcd(divisor.value(), induction.values)
  proved require choice.is_for(subject, divisor)

  paragraphs([
    "The largest number that divides {subject.text()} for {range_of(subject)} is {divisor}.",
    proof_text(subject, divisor, induction, choice),
    no_larger(subject, divisor, induction.values, choice),
  ])
}

fn no_larger(subject: Subject, divisor: Divisor, values: [Integer], choice: Choice) -> Text {
  proved require is_gcd(divisor.value(), values)

  if choice is :classroom(_) {
    lines = value_lines(subject.range, largest.deciding_values(values, divisor))
    return "No larger number does, since {divisor} is the greatest common divisor of\n{lines}"
  }

  """
    No larger number does. It would have to divide all the starting values, and
    their greatest common divisor is {divisor}.
    """
}

pub fn constants(subject: Subject, divisor: Divisor, solution: Solution) -> Text {
  proved require are_constants(
    solution.constants(),
    divisor.value(),
    subject.formula,
    subject.range,
  )
  proved require solution.is_narrowed(divisor.value())
  proved require every k: Whole { solution.is_for(subject.formula, subject.range, k.value) }

  statement = "{subject.text()} divisible by {divisor} for {range_of(subject)}"
  needs = "these values have to be multiples of {divisor}:\n{narrowing(subject, solution)}"
  :solved(found, family) = solution.outcome
    else return paragraphs(["No k makes {statement}.", "With f(n) = {subject.text()}, {needs}"])

  proof_for_all = usual_proof.of_family(subject, divisor, family, found)
  if is_everything(found) {
    return paragraphs(["Every whole number k makes {statement}.", proof_for_all])
  }

  paragraphs([
    """
      k = {found.least} makes {statement}.
      The constants that do are exactly {members(found)}, for any whole number j.
      """,
    proof_for_all,
    "No other k works, since {needs}",
  ])
}

// Lists the starting values that rule out some constant, each with the constants that are left.
fn narrowing(subject: Subject, solution: Solution) -> Text {
  var lines = List<Text>()
  for i, value in solution.values() {
    equation = "f({subject.range.nth(i)}) = {notation.linear(value, "k")}"
    left = solution.candidates.get(i + 1) else {
      lines.push("{equation}, which leaves no k")
      break
    }

    if left != solution.candidates[i] { lines.push("{equation}, which leaves {members(left)}") }
  }

  indented(lines)
}

// Words a classroom proof: its lemmas, and then its own base case and step.
import ./classroom { Proof, max_lemmas }
import ./expansion { is_expansion }
import ./notation
import ./subject { Subject }
import ./wording { division_line, indented, opening, paragraphs, range_of }

pub fn text(subject: Subject, found: Proof) -> Text {
  proved require found.is_sound(subject.range)
  proved require found.lemma_count() <= max_lemmas
  proved require is_expansion(found.sum, subject.formula, subject.range.start.value(), 0)

  var texts = lemma_texts(subject, found)
  lemma_count = texts.size
  texts.push(opening(subject, notation.expansion(found.sum, subject.range.start)))
  texts.push(base_case_and_step(subject, "f", found, lemma_count))
  paragraphs(texts)
}

// One text for each lemma that a proof rests on, and each before the one that uses it.
fn lemma_texts(subject: Subject, found: Proof) -> List<Text> {
  :by_lemma(lemma, _, _) = found.ending else return []
  var texts = lemma_texts(subject, lemma)
  number = texts.size + 1
  name = lemma_name(number)
  texts.push("""
    Lemma {number}. {lemma.divisor} divides {name}(n) for {range_of(subject)}, where
        {name}(n) = {notation.expansion(lemma.sum, subject.range.start)}

    {base_case_and_step(subject, name, lemma, number - 1)}
    """)
  texts
}

fn lemma_name(number: Int) -> Text { "g_{number}" }

// `name` is what the proof's formula is called, and `lemma_number` is that of the lemma it uses.
fn base_case_and_step(subject: Subject, name: Str, found: Proof, lemma_number: Int) -> Text {
  (start, divisor) = (subject.range.start, found.divisor)
  next = "{name}(n+{subject.range.stride()})"
  in_f = (found.multiplier, "{name}(n)")
  in_a = (found.multiplier, "a")
  var supposed = "{name}(n) = {notation.multiple(divisor, "a")}, for a whole number a."
  var forms: List<Text> = [
    notation.expansion(found.next, start),
    notation.combination([in_f], found.rest, start),
  ]

  match found.ending {
    :direct(quotient) => forms.push("{divisor}({notation.combination([in_a], quotient, start)})")
    :by_lemma(lemma, factor, share) => {
      g = "{lemma_name(lemma_number)}(n)"
      multiple = notation.multiple(lemma.divisor, "b")
      supposed.add("\nBy Lemma {lemma_number}, {g} = {multiple}, for a whole number b.")
      forms.push(notation.combination([in_f, (factor, g)], [], start))
      forms.push("{divisor}({notation.combination([in_a, (share, "b")], [], start)})")
    }
  }

  """
    Base case.
    {indented([division_line(name, start, found.first_value, divisor)])}

    Step. Suppose that {supposed} Then
    {equalities(next, forms)}
    So {divisor} divides {next} too. Hence {divisor} divides {name}(n) for {range_of(subject)}.
    """
}

// Writes that `left` equals each form, with the equals signs below each other.
fn equalities(left: Str, forms: [Text]) -> Text {
  blank = " ".repeat(left.size)
  indented(List.filled_by(forms.size, i => "{if i == 0 { left } else { blank }} = {forms[i]}"))
}

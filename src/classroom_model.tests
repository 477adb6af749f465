// Writes a classroom proof the slow way, straight from the rules in NOTES.md. It does its algebra
// on text, and shares only the reading, multiplying out and writing of a sum with the program.
import big { Integer }
import ./expansion
import ./model
import ./notation
import ./parser
import ./range { Parity }
import ./terms { Term }

type Writer { start: Integer, parity: Parity, paragraphs: List<Text> = [], lemma_count: Int = 0 }

fn Writer.new(from: Int, parity: Parity) -> Writer {
  Writer { start: Integer.from_int(model.first_numbers(from, parity, 1)[0]), parity }
}

fn Writer.expand(self, text: Str) -> List<Term> {
  expansion.expand(parser.parse(text), @start, Integer.from_int(0))
}

fn Writer.written(self, sum: [Term]) -> Text { notation.expansion(sum, @start) }

fn over(number: Integer, divisor: Integer) -> Integer {
  division = number.div_rem_truncated(divisor) else panic("a divisor of 0")
  expect division.remainder.is_zero()
  division.quotient
}

fn sum_over(sum: [Term], divisor: Integer) -> List<Term> {
  sum.map(term => Term { ..term, coefficient: over(term.coefficient, divisor) })
}

fn gcd(a: Integer, b: Integer) -> Integer { a.magnitude.gcd(b.magnitude).to_integer() }

fn times(coefficient: Integer, name: Str) -> Text {
  match coefficient.to_int() {
    some(0) => "0"
    some(1) => "{name}"
    some(-1) => "-{name}"
    else => "{coefficient}{name}"
  }
}

fn plus(left: Str, right: Str) -> Text {
  if left == "0" { return "{right}" }
  if right == "0" { return "{left}" }
  "{left} + {right}".replace("+ -", "- ")
}

data Choice { m: Integer, r: List<Term>, c: Integer, e: Integer }

fn Writer.choose(self, f: Str, next: Str, d: Integer) -> Choice {
  var bases = @expand(f).map(term => term.base)
  bases.sort_with((a, b) => a.compare(b) > 0)
  bases.sort_by(base => base.to_int() == 1)
  var choices = bases.map(base => {
    m = if @parity is :either { base } else { base.mul(base) }
    r = @expand("({next}) - ({m})({f})")
    var c = Integer.from_int(0)
    for term in r { c = gcd(c, term.coefficient) }
    Choice { m, r, c, e: over(d, gcd(d, c)) }
  })

  choices.sort_with((a, b) => a.e.compare(b.e) < 0)
  choices[0]
}

// Adds the proof that `d` divides `f`, after its lemmas. It's a lemma itself if `typed` is none.
fn Writer.add_proof(edit self, f: Str, d: Integer, typed: Str?) {
  later = "(n+{model.gap_for(@parity)})"
  next = @written(@expand(f.replace("n", later)))
  Choice { m, r, c, e } = @choose(f, next, d)
  has_minus = e.to_int() != 1 and @written(sum_over(r, c)).starts_with("-")
  signed_c = if has_minus { c.neg() } else { c }
  if e.to_int() != 1 { @add_proof(@written(sum_over(r, signed_c)), e, none) }

  used = @lemma_count
  range = "every {model.letter_for(@parity)} >= {@start}"
  name = if typed is none { "g_{used + 1}" } else { "f" }
  if typed is some(text) {
    @paragraphs.push("Proof, by induction on n. Let f(n) = {text}. Multiplied out,\n    f(n) = {f}")
  } else {
    @lemma_count += 1
    @paragraphs.push(
      "Lemma {used + 1}. {d} divides {name}(n) for {range}, where\n    {name}(n) = {f}"
    )
  }

  value = @written(@expand(f.replace("n", "({@start})")))
  quotient = @written(sum_over(@expand(value), d))
  cofactor = if quotient.starts_with("-") { "({quotient})" } else { quotient }
  @paragraphs.push("Base case.\n    {name}({@start}) = {value} = {d} * {cofactor}")

  again = "\n    {" ".repeat(name.size)}      = "
  var step = "Step. Suppose that {name}(n) = {times(d, "a")}, for a whole number a."
  if used > 0 {
    step.add("\nBy Lemma {used}, g_{used}(n) = {e}b, for a whole number b.")
  }

  step.add(" Then\n    {name}{later} = {next}{again}{plus(times(m, "{name}(n)"), @written(r))}")
  if used > 0 {
    step.add("{again}{plus(times(m, "{name}(n)"), times(signed_c, "g_{used}(n)"))}")
    step.add("{again}{d}({plus(times(m, "a"), times(over(signed_c.mul(e), d), "b"))})")
  } else {
    step.add("{again}{d}({plus(times(m, "a"), @written(sum_over(r, d)))})")
  }

  step.add("\nSo {d} divides {name}{later} too. Hence {d} divides {name}(n) for {range}.")
  @paragraphs.push(step)
}

// Returns the answer to a true claim, given the `usual` one that it gets without the option.
pub fn answer(usual: Str, typed: Str, from: Int, parity: Parity, divisor: Integer) -> Text {
  var writer = Writer(from, parity)
  f = writer.written(writer.expand(typed))
  if f == "0" { return "{usual}" }
  writer.add_proof(f, divisor, typed)

  (first_line, some(usual_proof)) = usual.cut_text("\n\n") else panic("no proof: {usual}")
  if writer.lemma_count > 20 {
    notice = "A classroom proof would need more than 20 lemmas, so here is the usual proof."
    return "{first_line}\n\n{notice}\n\n{usual_proof}"
  }

  if first_line.starts_with("The largest") {
    writer.paragraphs.push(no_larger(typed, from, parity, divisor))
  }

  "{first_line}\n\n{writer.paragraphs.join("\n\n")}\n"
}

// Returns the last paragraph of the answer to `largest`.
fn no_larger(typed: Str, from: Int, parity: Parity, divisor: Integer) -> Text {
  writer = Writer(from, parity)
  var text = "No larger number does, since {divisor} is the greatest common divisor of"
  var n = copy writer.start, common = Integer.from_int(0)
  while common != divisor {
    value = writer.expand(typed.replace("n", "({n})"))
    text.add("\n    f({n}) = {writer.written(value)}")
    for term in value { common = gcd(common, term.coefficient) }
    n = n.add_int(model.gap_for(parity))
  }

  text
}

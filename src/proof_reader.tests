// Checks a printed answer as a careful reader would. It works out the typed formula by the second
// reader, and checks each displayed line against those values, in order and with none left over.
import big { Integer }
import ./formula { Formula }
import ./model { horizon, is_multiple }
import ./range { Parity }
import ./textbook { formula_in }

// `displayed` has the indented lines that haven't been checked yet. `start` is the first n.
type Reader {
  output: Text,
  displayed: List<Text>,
  text: Text,
  formula: Formula,
  start: Int,
  parity: Parity,
}

fn Reader.new(output: Str, text: Str, from: Int, parity: Parity) -> Reader {
  displayed = output.lines().filter_map(line => line.strip_prefix("    ")).map(line => "{line}")
  start = model.first_numbers(from, parity, 1)[0]
  Reader { output, displayed, text, formula: formula_in(text), start, parity }
}

fn Reader.f(self, n: Int, k: Int = 0) -> Integer { textbook.value(@formula, n, k) }

fn Reader.numbers(self, count: Size = horizon) -> List<Int> {
  model.first_numbers(@start, @parity, count)
}

fn Reader.gap(self) -> Size { model.gap_for(@parity) }

fn Reader.condition(self) -> Text { "{model.letter_for(@parity)} >= {@start}" }

fn Reader.range(self) -> Text { "every {@condition()}" }

fn Reader.expect_sentence(self, sentence: Str) {
  expect @output.replace("\n", " ").contains(sentence)
}

// Takes the next displayed line, and returns what follows its `opening`.
fn Reader.take_line(edit self, opening: Str = "") -> Text {
  expect not @displayed.is_empty()
  line = @displayed.remove(0)
  expect line.first_bytes(opening.size) == opening
  line.trim_prefix(opening)
}

// A printed formula has to be as clear as a typed one.
fn printed_formula(text: Str) -> Formula {
  expect not textbook.is_unclear(text)
  formula_in(text)
}

// Works out a printed sum in x, or in j and k.
fn worked_out(text: Str, x_or_j: Int, k: Int = 0) -> Integer {
  expect not text.contains("n")
  textbook.value(printed_formula(text.replace("x", "n").replace("j", "n")), x_or_j, k)
}

fn number(text: Str) -> Integer {
  Integer.parse_decimal(text) else panic("not a number: {text}")
}

// Reads what stands before a letter, where a 1 is left out.
fn coefficient(text: Str) -> Integer {
  if text is "" | "-" { number("{text}1") } else { number(text) }
}

// Returns how many steps past n a value is, from what follows `f(n` in `f(n)` or `f(n+2)`.
fn Reader.steps_in(self, text: Str) -> Int {
  if text == ")" { return 0 }
  distance = text.trim_suffix(")").to_int() else panic("not a step: {text}")
  expect distance % @gap() == 0
  distance / @gap()
}

// Reads `6f(n+2) - f(n)` as its weights, each with its steps past n.
fn Reader.weights_in(self, sum: Str) -> List<(Integer, Int)> {
  if sum == "0" { return [] }
  var weights = List<(Integer, Int)>()
  signed = sum.replace(" - ", " + -")
  for part in signed.split_text(" + ") {
    (weight, some(steps)) = part.cut_text("f(n") else panic("not a value of f: {part}")
    weights.push((coefficient(weight), @steps_in(steps)))
  }

  weights
}

// Two values of k settle a formula that's linear in k. The third would show a line that isn't.
const some_constants = [0, 1, -3]

// Expects the multiplied-out form and the recurrence to be exact, and the polynomial to be the
// recurrence's. Returns the order.
fn Reader.expect_recurrence(edit self) -> Int {
  @expect_sentence("Let f(n) = {@text}. ")
  expansion = printed_formula(@take_line("f(n) = "))
  is_canceled = @output.contains("all its terms cancel")
  polynomial = if is_canceled { "1" } else { @take_line() }
  equation = if is_canceled { ") = 0" } else { @take_line("f(n") }
  (left, some(right)) = equation.cut_text(" = ") else panic("not an equation: {equation}")
  order = @steps_in(left)
  weights = @weights_in(right)
  expect weights.all(((_, steps)) => 0 <= steps < order)
  if not is_canceled {
    @expect_sentence(if @gap() == 1 { "Recurrence. " } else { "Recurrence, in steps of 2. " })
    @expect_sentence("That is, for {@range()},")
  }

  for k in some_constants {
    values = @numbers(horizon + order).map(n => @f(n, k))
    for i, n in @numbers() {
      expect textbook.value(expansion, n, k) == values[i]
      var sum = Integer.from_int(0)
      for (weight, steps) in weights { sum = sum.add(weight.mul(values[i + steps])) }
      expect sum == values[i + order]
    }
  }

  expect_polynomial(polynomial, weights, order)
  order
}

// Expects the sum, after the product if there are several factors.
fn expect_polynomial(line: Str, weights: [(Integer, Int)], order: Int) {
  forms = line.split_text(" = ").list()
  expect forms.size == if order > 1 { 2 } else { 1 }
  expect not forms[forms.size - 1].contains("(")
  for x in -2..=order {
    var expected = Integer.from_int(x).pow(order)
    for (weight, steps) in weights {
      expected = expected.sub(weight.mul(Integer.from_int(x).pow(steps)))
    }

    for form in forms { expect worked_out(form, x) == expected }
  }
}

// Expects a step that supposes as many values as the recurrence needs.
fn Reader.expect_step(self, order: Int, divisor: Integer) {
  if order == 0 { return }
  last = if order == 1 { "f(n) is a multiple" } else { "f(n+{@gap() * (order - 1)}) are multiples" }
  @expect_sentence("Step. Suppose that f(n)")
  @expect_sentence("{last} of {divisor}. By the recurrence, f(n+{@gap() * order}) is ")
  @expect_sentence("a multiple of {divisor} too. Hence {divisor} divides f(n) for {@range()}.")
}

// Expects a true line such as `f(2) = 47 = 9 * 5 + 2`, and returns the remainder.
fn Reader.expect_division(edit self, n: Int, divisor: Integer) -> Integer {
  rest = @take_line("f({n}) = {@f(n)} = {divisor} * ")
  expect worked_out("{divisor} * {rest}", 0) == @f(n)
  remainder = number(rest.cut_text(" + ").1 else "0")
  expect not remainder.negative and remainder.compare(divisor) < 0
  remainder
}

fn Reader.expect_proof(edit self, divisor: Integer) {
  order = @expect_recurrence()
  for n in @numbers(order) { expect @expect_division(n, divisor).is_zero() }
  @expect_step(order, divisor)
}

fn Reader.expect_proof_of_zero(edit self) {
  order = @expect_recurrence()
  for n in @numbers(order) { expect @take_line("f({n}) = ") == "0" }
  if order == 0 { return }
  last = if order == 1 { "f(n) is" } else { "f(n+{@gap() * (order - 1)}) are" }
  @expect_sentence("Step. Suppose that f(n)")
  @expect_sentence(
    "{last} 0. By the recurrence, f(n+{@gap() * order}) is 0 too. Hence f(n) = 0 for {@range()}."
  )
}

// Checks what `check` printed, and returns the exit code that should go with it.
pub fn read_check(output: Str, text: Str, from: Int, parity: Parity, divisor: Int) -> Int {
  var reader = Reader(output, text, from, parity)
  by = Integer.from_int(divisor)
  failure = reader.numbers().first_where(n => not is_multiple(reader.f(n), divisor))
  if failure is some(n) {
    expect output.lines()[0]
      == "False: {text} is not always divisible by {by} for {reader.condition()}."
    reader.expect_sentence("The smallest counterexample is n = {n}. With f(n) = {text},")
    expect not reader.expect_division(n, by).is_zero()
    expect output.contains("That is the first n in the range.") == (n == reader.start)
    expect output.contains("It holds for each {model.letter_for(parity)} before that:")
      == (n > reader.start)
    for earlier in reader.numbers().filter(other => other < n) {
      expect reader.expect_division(earlier, by).is_zero()
    }
  } else {
    expect output.lines()[0] == "True: {text} is divisible by {by} for {reader.range()}."
    reader.expect_proof(by)
  }

  expect reader.displayed == []
  if failure is none { 0 } else { 1 }
}

// Checks what `largest` printed, and returns the exit code that should go with it.
pub fn read_largest(output: Str, text: Str, from: Int, parity: Parity) -> Int {
  var reader = Reader(output, text, from, parity), gcd = big.Nat.zero()
  for n in reader.numbers() { gcd = gcd.gcd(reader.f(n).magnitude) }
  if gcd.is_zero() {
    expect output.lines()[0]
      == "No largest: {text} is 0 for {reader.range()}, so every number divides it."
    reader.expect_proof_of_zero()
  } else {
    expect output.lines()[0]
      == "The largest number that divides {text} for {reader.range()} is {gcd}."
    reader.expect_proof(gcd.to_integer())
    reader.expect_sentence("their greatest common divisor is {gcd}.")
  }

  expect reader.displayed == []
  if gcd.is_zero() { 1 } else { 0 }
}

// Writes the constants whose remainders by the divisor are these, as in `k = 3j + 1`.
fn members(remainders: [Int], divisor: Int) -> Text {
  least = remainders.first() else return "no k"
  step = divisor / remainders.size
  if least == 0 { "k = {step}j" } else { "k = {step}j + {least}" }
}

// Expects each starting case to be a multiple, for all the constants `least + step * j`.
fn Reader.expect_proof_with_k(edit self, divisor: Int, least: Int, step: Int) {
  order = @expect_recurrence()
  for n in @numbers(order) {
    forms = @take_line("f({n}) = ").split_text(" = ").map(form => "{form}")
    cofactor =
      forms[forms.size - 1].strip_prefix("{divisor} * ") else panic("not a multiple: {forms}")
    for j in some_constants {
      k = least + step * j
      expect worked_out(forms[0], 0, j) == @f(n, j)
      for form in forms { expect worked_out(form, j, k) == @f(n, k) }
      expect worked_out(cofactor, j, k).mul_int(divisor) == @f(n, k)
    }
  }

  @expect_step(order, Integer.from_int(divisor))
}

// A value that rules out some constant, with the remainders that k may still have after it.
data Narrowing { n: Int, left: List<Int> }

fn Reader.narrowings(self, divisor: Int) -> List<Narrowing> {
  var found = List<Narrowing>(), left = List.filled_by(divisor, k => k)
  for n in @numbers() {
    count = left.size
    left.retain(k => is_multiple(@f(n, k), divisor))
    if left.size < count { found.push(Narrowing { n, left }) }
  }

  found
}

fn Reader.expect_narrowing(edit self, narrowing: Narrowing, divisor: Int) {
  line = @take_line("f({narrowing.n}) = ")
  (value, some(left)) = line.cut_text(", which leaves ") else panic("no constants: {line}")
  for k in some_constants { expect worked_out(value, 0, k) == @f(narrowing.n, k) }
  expect left == members(narrowing.left, divisor)
}

// Checks what `solve` printed, and returns the exit code that should go with it.
pub fn read_solve(output: Str, text: Str, from: Int, parity: Parity, divisor: Int) -> Int {
  var reader = Reader(output, text, from, parity)
  statement = "{text} divisible by {divisor} for {reader.range()}."
  narrowings = reader.narrowings(divisor)
  constants: List<Int> = narrowings.last()?.left else List.filled_by(divisor, k => k)
  if constants.is_empty() {
    expect output.lines()[0] == "No k makes {statement}"
    reader.expect_sentence("With f(n) = {text}, ")
  } else if narrowings.is_empty() {
    expect output.lines()[0] == "Every whole number k makes {statement}"
    reader.expect_proof_with_k(divisor, 0, 1)
  } else {
    expect output.lines()[0] == "k = {constants[0]} makes {statement}"
    reader.expect_sentence("The constants that do are exactly {members(constants, divisor)}, ")
    reader.expect_sentence("Starting cases, with {members(constants, divisor)}.")
    reader.expect_proof_with_k(divisor, constants[0], divisor / constants.size)
  }

  expect output.contains("these values have to be multiples of {divisor}:") == (narrowings.size > 0)
  for narrowing in narrowings { reader.expect_narrowing(narrowing, divisor) }
  expect reader.displayed == []
  if constants.is_empty() { 1 } else { 0 }
}

// What one induction of a classroom proof shows: that `divisor` divides `name`(n).
data Fact { name: Text, formula: Formula, divisor: Integer }

// Puts in the fact's value at n, and for `letter` the whole number that it's the divisor times.
fn Fact.put_in(self, text: Str, letter: Str, n: Int) -> Text {
  value = textbook.value(@formula, n)
  division = value.div_rem_truncated(@divisor) else panic("a divisor of 0")
  expect division.remainder.is_zero()
  text.replace("{@name}(n)", "({value})").replace(letter, "({division.quotient})")
}

// Expects a true base case and a true step, which may use only the lemma that's given.
fn Reader.expect_induction(edit self, name: Str, lemma: Fact?) -> Fact {
  formula = printed_formula(@take_line("{name}(n) = "))
  first = textbook.value(formula, @start)
  base_case = @take_line("{name}({@start}) = {first} = ")
  expect worked_out(base_case, 0) == first
  fact = Fact { name, formula, divisor: number(base_case.cut_text(" * ").0) }

  var forms: List<Text> = [@take_line("{name}(n+{@gap()}) = ")]
  while @displayed.first() is some(line) and line.starts_with(" ") {
    forms.push(@take_line("{" ".repeat(name.size)}      = "))
  }

  // The second reader has no fractions, so the bracket is whole wherever it has a value.
  bracket = forms[forms.size - 1].strip_prefix("{fact.divisor}") else panic("no divisor: {forms}")
  expect printed_formula(bracket.replace("a", "k").replace("b", "k"))
    == printed_formula(bracket[1..bracket.size - 1].replace("a", "k").replace("b", "k"))
  for n in @numbers() {
    for form in forms {
      var text = fact.put_in(form, "a", n)
      if lemma is some(used) { text = used.put_in(text, "b", n) }
      expect textbook.value(printed_formula(text), n) == textbook.value(formula, n + @gap())
    }
  }

  @expect_sentence("Hence {fact.divisor} divides {name}(n) for {@range()}.")
  fact
}

// Checks that the classroom proof from `largest` is a proof, whichever rules it was chosen by.
pub fn read_classroom_largest(output: Str, text: Str, from: Int, parity: Parity) {
  var reader = Reader(output, text, from, parity), lemma: Fact? = none
  for i in 1..=output.lines().count(line => line.starts_with("Lemma ")) {
    fact = reader.expect_induction("g_{i}", lemma)
    reader.expect_sentence("Lemma {i}. {fact.divisor} divides g_{i}(n) for {reader.range()}, ")
    lemma = fact
  }

  main_fact = reader.expect_induction("f", lemma)
  for n in reader.numbers() { expect textbook.value(main_fact.formula, n) == reader.f(n) }
  expect output.lines()[0].ends_with(" is {main_fact.divisor}.")

  var gcd = big.Nat.zero()
  for n in reader.numbers(reader.displayed.size) {
    expect gcd != main_fact.divisor.magnitude and reader.take_line() == "f({n}) = {reader.f(n)}"
    gcd = gcd.gcd(reader.f(n).magnitude)
  }

  expect gcd == main_fact.divisor.magnitude
}

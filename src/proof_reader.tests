// Checks a printed proof as a careful reader would, against the model's values.
import big { Integer }
import ./model { Piece }

fn number(text: Str) -> Integer {
  Integer.parse_decimal(text.trim_chars(brackets)) else panic("not a number: {text}")
}

const brackets = ascii_set("()")

// Reads what stands before a letter, where a 1 is left out.
fn coefficient(text: Str) -> Integer {
  if text is "" | "-" { number("{text}1") } else { number(text) }
}

// Returns how far past n a value is, from what follows `f(n` in `f(n)` or `f(n+2)`.
fn steps_in(text: Str) -> Int {
  if text == ")" {
    0
  } else {
    text.trim_suffix(")").to_int() else panic("not a step: {text}")
  }
}

// Reads `6f(n+2) - f(n)` as its weights, each with its steps past n.
fn weights_in(sum: Str) -> List<(Integer, Int)> {
  if sum == "0" { return [] }
  var weights = List<(Integer, Int)>()
  signed = sum.replace(" - ", " + -")
  for part in signed.split_text(" + ") {
    (weight, some(steps)) = part.cut_text("f(n") else panic("not a value of f: {part}")
    weights.push((coefficient(weight), steps_in(steps)))
  }

  weights
}

// Expects the printed recurrence to fit the model's values, and returns its order.
fn expect_recurrence(output: Str, sample: [Piece], start: Int) -> Int {
  line = output.lines().last_where(line => line.starts_with("    f(n")) else panic("no recurrence")
  (left, some(right)) = line.trim_prefix("    f(n").cut_text(" = ") else panic("not an equation")
  order = steps_in(left)
  for n in start..start + model.horizon {
    var sum = Integer.from_int(0)
    for (weight, steps) in weights_in(right) {
      expect steps < order
      sum = sum.add(weight.mul(model.value_of(sample, start, n + steps)))
    }

    expect sum == model.value_of(sample, start, n + order)
  }

  order
}

// Expects an exact recurrence, and a true line for each starting case that it needs.
pub fn expect_proof(output: Str, sample: [Piece], start: Int, divisor: Integer) {
  for n in start..start + expect_recurrence(output, sample, start) {
    value = model.value_of(sample, start, n)
    opening = "    f({n}) = {value} = {divisor} * "
    line = output.lines().first_where(line => line.starts_with(opening)) else panic("no case {n}")
    expect number(line.trim_prefix(opening)).mul(divisor) == value
  }
}

// Works out a sum such as `-2k + 24` or `(3j - 1)`, where j is 1.
fn linear_value(text: Str, k: Int) -> Integer {
  var sum = Integer.from_int(0)
  signed = text.trim_chars(brackets).replace(" - ", " + -")
  for part in signed.split_text(" + ") {
    sum = sum.add(
      if part.ends_with("k") {
        coefficient(part.trim_suffix("k")).mul_int(k)
      } else {
        coefficient(part.trim_suffix("j"))
      }
    )
  }

  sum
}

// Checks a proof for many constants on one of them: the `k` that j = 1 gives, and its `sample`.
pub fn expect_proof_with_k(output: Str, sample: [Piece], start: Int, divisor: Int, k: Int) {
  for n in start..start + expect_recurrence(output, sample, start) {
    value = model.value_of(sample, start, n)
    opening = "    f({n}) = "
    line = output.lines().first_where(line => line.starts_with(opening)) else panic("no case {n}")
    (forms, some(cofactor)) =
      line.trim_prefix(opening).cut_text(" = {divisor} * ") else panic("not a multiple: {line}")
    expect linear_value(cofactor, k).mul_int(divisor) == value
    for form in forms.split_text(" = ") { expect linear_value(form, k) == value }
  }
}

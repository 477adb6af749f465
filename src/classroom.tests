import ./expansion { terms_of }
import ./range { Parity }

// Writes the step as `divisor: multiplier f + rest`, and then those of its lemmas.
fn outline(text: Str, divisor: Int, start: Int = 1, parity: Parity = :either) -> List<Text> {
  from = Integer.from_int(start)
  sum = terms_of(text, start)
  found = find(sum, Range(from, parity), Integer.from_int(divisor)) else panic("too many lemmas")
  steps_of(found, from)
}

fn steps_of(found: Proof, start: Integer) -> List<Text> {
  step = "{found.divisor}: {found.multiplier}f"
  match found.ending {
    :direct(quotient) => ["{step} + {found.divisor}({notation.expansion(quotient, start)})"]
    :by_lemma(lemma, factor, _) => {
      var steps: List<Text> = ["{step} + {factor}({notation.expansion(lemma.sum, start)})"]
      steps.append(steps_of(lemma, start))
      steps
    }
  }
}

test "the multiplier is the base that leaves least for a lemma" {
  expect outline("6*5^n + 4^n - 1", 3, start: 0) == ["3: 4f + 3(2 * 5^n + 1)"]
  expect outline("4 * 2^n + n^2 + n", 2) == ["2: 1f + 2(2 * 2^n + n + 1)"]
  expect outline("2 * 5^n + 3 * 0^(n-1) + 9", 1) == ["1: 5f + 1(-15 * 0^(n - 1) - 36)"]
}

test "a tie goes to the base that's written first, however the formula was typed" {
  expect outline("-1 + 7^n", 6) == ["6: 7f + 6(1)"]
  expect outline("-1 + (-2)^n", 3) == ["3: -2f + 3(-1)"]
  expect outline("(-2)^n - 5^n", 7) == ["7: 5f + 7(-(-2)^n)"]
}

test "a power is counted from the first n" {
  expect outline("3^n + 9^n", 6, start: 1) == ["6: 9f + 6(-3^n)"]
  expect outline("3^n + 9^n", 18, start: 2) == ["18: 9f + 18(-3 * 3^(n - 2))"]
}

test "a lemma may need a lemma of its own" {
  expect outline("n^5 - n", 30) == [
    "30: 1f + 5(n^4 + 2n^3 + 2n^2 + n)",
    "6: 1f + 2(2n^3 + 6n^2 + 7n + 3)",
    "3: 1f + 3(2n^2 + 6n + 5)",
  ]
}

test "a lemma's first term is written without a minus sign, even if its base is negative" {
  expect outline("5^n + 2 * 3^(n-1) + 1", 8)[0] == "8: 5f + -4(3^(n - 1) + 1)"

  // Counted from 1, (-1)^n has the coefficient -1.
  expect outline("4 * 3^n + (-1)^n + 2n^2 - 5", 8)[0] == "8: 3f + -4((-1)^n + n^2 - n - 3)"
}

test "in steps of 2, the multiplier is the square of the base that leaves least for a lemma" {
  expect outline("2^n + 1", 3, parity: :odd) == ["3: 4f + 3(-1)"]
  expect outline("n^2 - 1", 8, parity: :odd) == ["8: 1f + 4(n + 1)", "2: 1f + 2(1)"]
  expect outline("5 * 3^n + 4^n + 1", 5, parity: :odd) == ["5: 16f + 5(-7 * 3^n - 3)"]
}

test "in steps of 2, a tie goes by the bases and not by their squares" {
  expect outline("2^n - (-3)^n", 5, parity: :odd) == ["5: 4f + 5(-(-3)^n)"]
  expect outline("(-1)^n - (-4)^n", 3, parity: :odd) == ["3: 1f + 3(-5 * (-4)^n)"]
}

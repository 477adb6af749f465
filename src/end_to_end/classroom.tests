// `--classroom`.
import big { Integer }
import server/scenarios { run_command }
import ../classroom_model
import ../main { exercises, expect_output, range_options, with_tool }
import ../model { Sample, SmallDivisor, Start }
import ../proof_reader
import ../range { Parity }

// A drawn formula seldom needs a lemma, until it's multiplied by one of these.
const lemma_factors = ["1", "n(n+1)(n+2)", "(3^(n+3) - 1)", "((-1)^(n+3) + 2n + 1)"]

type LemmaFactor = Int where 0 <= it < 4

// Writes `n(n+1)(n+2)…`, which needs about one lemma for each factor.
fn rising_product(factor_count: Size) -> Text {
  List.filled_by(factor_count, i => if i == 0 { "n" } else { "(n+{i})" }).join("")
}

fn expect_unchanged_by_classroom(arguments: Str, exit_code: Int) {
  plain = run_command(arguments)
  expect plain.exit_code == exit_code and run_command("{arguments} --classroom") == plain
}

// Runs `check` if there's a divisor, and otherwise `largest`. Expects --classroom to give the
// model's answer if the usual one is a yes, and the usual one if it isn't.
fn expect_model_answer(text: Str, start: Int, parity: Parity, divisor: Int? = none) {
  command = if divisor is some(by) { "check '{text}' --by {by}" } else { "largest '{text}'" }
  arguments = "{command} {range_options(start, parity)}"
  plain = run_command(arguments)
  var expected = copy plain
  if plain.exit_code == 0 {
    shown = divisor.map(by => Integer.from_int(by)) else largest_in(plain.stdout)
    expected.stdout = classroom_model.answer(plain.stdout, text, start, parity, shown)
  }

  expect run_command("{arguments} --classroom") == expected
}

fn largest_in(answer: Str) -> Integer {
  first_line = answer.lines()[0]
  Integer.parse_decimal(first_line.trim_suffix(".").cut_last(' ').1 else "")
    else panic("no divisor: {first_line}")
}

fn expect_true_classroom_lines(text: Str, start: Int, parity: Parity) {
  run = run_command("largest '{text}' {range_options(start, parity)} --classroom")
  if run.exit_code == 0 {
    proof_reader.read_classroom_largest(run.stdout, text, start, parity)
  } else {
    expect run.exit_code == proof_reader.read_largest(run.stdout, text, start, parity)
  }
}

test "a classroom proof has one base case" with scenarios {
  with_tool(() => {
    expect_output("check '4^n + 15n - 1' --by 9 --classroom", 0, """
      True: 4^n + 15n - 1 is divisible by 9 for every n >= 1.

      Proof, by induction on n. Let f(n) = 4^n + 15n - 1. Multiplied out,
          f(n) = 4^n + 15n - 1

      Base case.
          f(1) = 18 = 9 * 2

      Step. Suppose that f(n) = 9a, for a whole number a. Then
          f(n+1) = 4 * 4^n + 15n + 14
                 = 4f(n) - 45n + 18
                 = 9(4a - 5n + 2)
      So 9 divides f(n+1) too. Hence 9 divides f(n) for every n >= 1.
      """)
    expect_output("check '6*5^n + 4^n - 1' --classroom --by 3 --from 0", 0, """
      True: 6*5^n + 4^n - 1 is divisible by 3 for every n >= 0.

      Proof, by induction on n. Let f(n) = 6*5^n + 4^n - 1. Multiplied out,
          f(n) = 6 * 5^n + 4^n - 1

      Base case.
          f(0) = 6 = 3 * 2

      Step. Suppose that f(n) = 3a, for a whole number a. Then
          f(n+1) = 30 * 5^n + 4 * 4^n - 1
                 = 4f(n) + 6 * 5^n + 3
                 = 3(4a + 2 * 5^n + 1)
      So 3 divides f(n+1) too. Hence 3 divides f(n) for every n >= 0.
      """)
    expect_output("check '(-2)^n' --by 8 --from 3 --classroom", 0, """
      True: (-2)^n is divisible by 8 for every n >= 3.

      Proof, by induction on n. Let f(n) = (-2)^n. Multiplied out,
          f(n) = (-2)^n

      Base case.
          f(3) = -8 = 8 * (-1)

      Step. Suppose that f(n) = 8a, for a whole number a. Then
          f(n+1) = -2 * (-2)^n
                 = -2f(n)
                 = 8(-2a)
      So 8 divides f(n+1) too. Hence 8 divides f(n) for every n >= 3.
      """)
  })
}

test "a classroom proof comes after its lemma" with scenarios {
  with_tool(() => expect_output("check '5ⁿ + 2·3ⁿ⁻¹ + 1' --by 8 --classroom", 0, """
    True: 5ⁿ + 2·3ⁿ⁻¹ + 1 is divisible by 8 for every n >= 1.

    Lemma 1. 2 divides g_1(n) for every n >= 1, where
        g_1(n) = 3^(n - 1) + 1

    Base case.
        g_1(1) = 2 = 2 * 1

    Step. Suppose that g_1(n) = 2a, for a whole number a. Then
        g_1(n+1) = 3^n + 1
                 = 3g_1(n) - 2
                 = 2(3a - 1)
    So 2 divides g_1(n+1) too. Hence 2 divides g_1(n) for every n >= 1.

    Proof, by induction on n. Let f(n) = 5ⁿ + 2·3ⁿ⁻¹ + 1. Multiplied out,
        f(n) = 5^n + 2 * 3^(n - 1) + 1

    Base case.
        f(1) = 8 = 8 * 1

    Step. Suppose that f(n) = 8a, for a whole number a.
    By Lemma 1, g_1(n) = 2b, for a whole number b. Then
        f(n+1) = 5 * 5^n + 2 * 3^n + 1
               = 5f(n) - 4 * 3^(n - 1) - 4
               = 5f(n) - 4g_1(n)
               = 8(5a - b)
    So 8 divides f(n+1) too. Hence 8 divides f(n) for every n >= 1.
    """))
}

test "a classroom step leaves out ones and zeros, but not the divisor or a line" with scenarios {
  with_tool(() => {
    expect run_command("check 'n^2' --by 1 --classroom").stdout.contains("""
      Step. Suppose that f(n) = a, for a whole number a. Then
          f(n+1) = n^2 + 2n + 1
                 = f(n) + 2n + 1
                 = 1(a + 2n + 1)
      """)
    expect run_command("check '6 * 0^n' --by 3 --from 0 --classroom").stdout.contains("""
      Step. Suppose that f(n) = 3a, for a whole number a. Then
          f(n+1) = 0
                 = 0
                 = 3(0)
      """)
  })
}

test "the largest divisor's classroom proof ends with the values that it needs" with scenarios {
  with_tool(() => {
    expect_output("largest 'n^5 - n' --classroom", 0, """
      The largest number that divides n^5 - n for every n >= 1 is 30.

      Lemma 1. 3 divides g_1(n) for every n >= 1, where
          g_1(n) = 2n^3 + 6n^2 + 7n + 3

      Base case.
          g_1(1) = 18 = 3 * 6

      Step. Suppose that g_1(n) = 3a, for a whole number a. Then
          g_1(n+1) = 2n^3 + 12n^2 + 25n + 18
                   = g_1(n) + 6n^2 + 18n + 15
                   = 3(a + 2n^2 + 6n + 5)
      So 3 divides g_1(n+1) too. Hence 3 divides g_1(n) for every n >= 1.

      Lemma 2. 6 divides g_2(n) for every n >= 1, where
          g_2(n) = n^4 + 2n^3 + 2n^2 + n

      Base case.
          g_2(1) = 6 = 6 * 1

      Step. Suppose that g_2(n) = 6a, for a whole number a.
      By Lemma 1, g_1(n) = 3b, for a whole number b. Then
          g_2(n+1) = n^4 + 6n^3 + 14n^2 + 15n + 6
                   = g_2(n) + 4n^3 + 12n^2 + 14n + 6
                   = g_2(n) + 2g_1(n)
                   = 6(a + b)
      So 6 divides g_2(n+1) too. Hence 6 divides g_2(n) for every n >= 1.

      Proof, by induction on n. Let f(n) = n^5 - n. Multiplied out,
          f(n) = n^5 - n

      Base case.
          f(1) = 0 = 30 * 0

      Step. Suppose that f(n) = 30a, for a whole number a.
      By Lemma 2, g_2(n) = 6b, for a whole number b. Then
          f(n+1) = n^5 + 5n^4 + 10n^3 + 10n^2 + 4n
                 = f(n) + 5n^4 + 10n^3 + 10n^2 + 5n
                 = f(n) + 5g_2(n)
                 = 30(a + b)
      So 30 divides f(n+1) too. Hence 30 divides f(n) for every n >= 1.

      No larger number does, since 30 is the greatest common divisor of
          f(1) = 0
          f(2) = 30
      """)
    expect_output("largest '11^(n+1) + 12^(2n-1)' --classroom", 0, """
      The largest number that divides 11^(n+1) + 12^(2n-1) for every n >= 1 is 133.

      Proof, by induction on n. Let f(n) = 11^(n+1) + 12^(2n-1). Multiplied out,
          f(n) = 12 * 144^(n - 1) + 11 * 11^n

      Base case.
          f(1) = 133 = 133 * 1

      Step. Suppose that f(n) = 133a, for a whole number a. Then
          f(n+1) = 12 * 144^n + 121 * 11^n
                 = 144f(n) - 1463 * 11^n
                 = 133(144a - 11 * 11^n)
      So 133 divides f(n+1) too. Hence 133 divides f(n) for every n >= 1.

      No larger number does, since 133 is the greatest common divisor of
          f(1) = 133
      """)
  })
}

test "--classroom changes only the proof of a true claim whose terms don't cancel" with scenarios {
  with_tool(() => {
    expect_output("check '4^n + 15n - 1' --by 18 --classroom", 1, """
      False: 4^n + 15n - 1 is not always divisible by 18 for n >= 1.

      The smallest counterexample is n = 2. With f(n) = 4^n + 15n - 1,
          f(2) = 45 = 18 * 2 + 9

      It holds for each n before that:
          f(1) = 18 = 18 * 1
      """)
    expect_unchanged_by_classroom("check '4^n - 2^(2n)' --by 7", 0)
    expect_unchanged_by_classroom("largest 'n - n'", 1)
    expect_unchanged_by_classroom("largest 'n * 0^n' --from 0", 1)
    for formula in ["2n +", "n^n", "2^(n-2)", "9^9^99", "n + k"] {
      expect_unchanged_by_classroom("check '{formula}' --by 3", 2)
      expect_unchanged_by_classroom("largest '{formula}'", 2)
    }
  })
}

test "terms that cancel need no classroom proof" with scenarios {
  with_tool(() => expect_output("check '9^n - 3^(2n)' --by 5 --classroom", 0, """
    True: 9^n - 3^(2n) is divisible by 5 for every n >= 1.

    Proof. Let f(n) = 9^n - 3^(2n). Multiplied out, all its terms cancel, so
        f(n) = 0
    This recurrence needs no starting cases, and 0 is a multiple of every number.
    """))
}

test "an exercise's classroom proof is the model's, for each small divisor" with scenarios {
  text = each(exercises)
  start = each(-2, 0, 1, 3)
  parity = each(Parity.all)
  with_tool(() => {
    expect_model_answer(text, start, parity)
    for divisor in 1..=12 { expect_model_answer(text, start, parity, divisor) }
  })
}

test "a drawn formula's classroom proof is the model's" (
  sample: Sample,
  factor: LemmaFactor,
  start: Start,
  divisor: SmallDivisor,
) with scenarios {
  text = "{lemma_factors[factor]}({model.text_of(sample, start)})"
  parity = each(Parity.all)
  with_tool(() => {
    expect_model_answer(text, start, parity)
    expect_model_answer(text, start, parity, divisor)
  })
}

test "each line of an exercise's classroom proof is true" with scenarios {
  text = each(exercises)
  start = each(-2, 0, 1, 3)
  parity = each(Parity.all)
  with_tool(() => expect_true_classroom_lines(text, start, parity))
}

test "each line of a drawn formula's classroom proof is true" (
  sample: Sample,
  factor: LemmaFactor,
  start: Start,
) with scenarios {
  text = "{lemma_factors[factor]}({model.text_of(sample, start)})"
  parity = each(Parity.all)
  with_tool(() => expect_true_classroom_lines(text, start, parity))
}

test "a tenth lemma is numbered and lined up like the first" with scenarios {
  text = rising_product(12)
  with_tool(() => {
    expect run_command("largest '{text}' --classroom").stdout.contains("\nLemma 10. ")
    expect_model_answer(text, 1, :either)
    expect_true_classroom_lines(text, 1, :either)
  })
}

test "a classroom proof can have 20 lemmas" with scenarios {
  text = rising_product(22)
  with_tool(() => {
    run = run_command("check '{text}' --by 524288 --classroom")
    expect run.stdout.lines().count(line => line.starts_with("Lemma ")) == 20
    expect_model_answer(text, 1, :either, 524288)
  })
}

test "a claim that needs 21 lemmas gets the usual proof, and is told why" with scenarios {
  text = rising_product(23)
  with_tool(() => {
    (_, usual_proof) = run_command("largest '{text}'").stdout.cut_text("\n\n")
    expect_output("largest '{text}' --classroom", 0, """
      The largest number that divides {text} for every n >= 1 is 25852016738884976640000.

      A classroom proof would need more than 20 lemmas, so here is the usual proof.

      {(usual_proof else "").trim_end()}
      """)
  })
}

test "on either side of 20 lemmas, the answer is the model's, in any range" with scenarios {
  set_time_limit(120s)
  text = "{rising_product(each(22..=24))}{each("", "(-3)^(n+2)")}"
  start = each(-2, 1)
  parity = each(Parity.all)
  with_tool(() => {
    expect_model_answer(text, start, parity)
    for divisor in [1 << 19, 1 << 22] { expect_model_answer(text, start, parity, divisor) }
  })
}

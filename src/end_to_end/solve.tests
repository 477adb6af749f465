// `solve`, with its constants and "No k".
import server/scenarios { run_command }
import ../main { expect_output, range_options, with_tool }
import ../model { Sample, SmallDivisor, Start }
import ../proof_reader
import ../range { Parity }

const exercises_with_k = [
  "n(n+1)(2n+k)",
  "4^(n+2) + kn - 1",
  "k * 2^(n+3) - 3^(n+2) * (k + 4)",
  "(k+5)(n-1)(n-2)(n+2) + 12k",
  "(k-1)(n-1)(n-2)",
  "6k + (n+2)(2k+2) + (n+2)(n+1)(n-k)",
  "k(n^3 - n)",
  "-k(-1)^(n+2) + n^2",
  "k - k + n^2 + n",
  "k",
]

test "the constants come with one proof for them all" with scenarios {
  with_tool(() => expect_output("solve '5^n - kn - 1' --by 16 --from 0", 0, """
    k = 4 makes 5^n - kn - 1 divisible by 16 for every n >= 0.
    The constants that do are exactly k = 16j + 4, for any whole number j.

    Proof, by induction on n. Let f(n) = 5^n - kn - 1. Multiplied out,
        f(n) = 5^n - 1 + k(-n)

    Recurrence. A term n^d * b^n obeys any recurrence whose characteristic
    polynomial has the factor (x - b)^(d+1), and a term with no power has b = 1.
    So every term of f obeys the one whose polynomial is
        (x - 5)(x - 1)^2 = x^3 - 7x^2 + 11x - 5
    That is, for every n >= 0,
        f(n+3) = 7f(n+2) - 11f(n+1) + 5f(n)

    Starting cases, with k = 16j + 4.
        f(0) = 0 = 16 * 0
        f(1) = -k + 4 = -16j = 16 * (-j)
        f(2) = -2k + 24 = -32j + 16 = 16 * (-2j + 1)

    Step. Suppose that f(n), f(n+1) and f(n+2) are multiples of 16.
    By the recurrence, f(n+3) is a sum of whole multiples of them, so it is
    a multiple of 16 too. Hence 16 divides f(n) for every n >= 0.

    No other k works, since these values have to be multiples of 16:
        f(1) = -k + 4, which leaves k = 16j + 4
    """))
}

test "there may be no constant, or every one may do" with scenarios {
  with_tool(() => {
    expect_output("solve '2^n + k' --by 3", 1, """
      No k makes 2^n + k divisible by 3 for every n >= 1.

      With f(n) = 2^n + k, these values have to be multiples of 3:
          f(1) = k + 2, which leaves k = 3j + 1
          f(2) = k + 4, which leaves no k
      """)

    every_k = run_command("solve 'k(n^2 + n)' --by 2").stdout
    expect every_k.starts_with("Every whole number k makes k(n^2 + n) divisible by 2")
    expect every_k.contains("Starting cases.\n    f(1) = 2k = 2 * k\n    f(2) = 6k = 2 * 3k\n")
    expect run_command("solve 'k - k' --by 2").stdout.contains("needs no starting cases")
  })
}

test "no k is left once two values disagree" with scenarios {
  with_tool(() => expect_output("solve '2^n + k' --by 7", 1, """
    No k makes 2^n + k divisible by 7 for every n >= 1.

    With f(n) = 2^n + k, these values have to be multiples of 7:
        f(1) = k + 2, which leaves k = 7j + 5
        f(2) = k + 4, which leaves no k
    """))
}

test "it may take several values to narrow the constants down" with scenarios {
  with_tool(() => expect_output("solve 'k(n+1) + n^3 + 1' --by 6", 0, """
    k = 5 makes k(n+1) + n^3 + 1 divisible by 6 for every n >= 1.
    The constants that do are exactly k = 6j + 5, for any whole number j.

    Proof, by induction on n. Let f(n) = k(n+1) + n^3 + 1. Multiplied out,
        f(n) = n^3 + 1 + k(n + 1)

    Recurrence. A term n^d * b^n obeys any recurrence whose characteristic
    polynomial has the factor (x - b)^(d+1), and a term with no power has b = 1.
    So every term of f obeys the one whose polynomial is
        (x - 1)^4 = x^4 - 4x^3 + 6x^2 - 4x + 1
    That is, for every n >= 1,
        f(n+4) = 4f(n+3) - 6f(n+2) + 4f(n+1) - f(n)

    Starting cases, with k = 6j + 5.
        f(1) = 2k + 2 = 12j + 12 = 6 * (2j + 2)
        f(2) = 3k + 9 = 18j + 24 = 6 * (3j + 4)
        f(3) = 4k + 28 = 24j + 48 = 6 * (4j + 8)
        f(4) = 5k + 65 = 30j + 90 = 6 * (5j + 15)

    Step. Suppose that f(n), f(n+1), ..., f(n+3) are multiples of 6.
    By the recurrence, f(n+4) is a sum of whole multiples of them, so it is
    a multiple of 6 too. Hence 6 divides f(n) for every n >= 1.

    No other k works, since these values have to be multiples of 6:
        f(1) = 2k + 2, which leaves k = 3j + 2
        f(2) = 3k + 9, which leaves k = 6j + 5
    """))
}

test "if every k works, the starting cases are written in k" with scenarios {
  with_tool(() => expect_output("solve 'k(7^n - 1)' --by 3 --from 0", 0, """
    Every whole number k makes k(7^n - 1) divisible by 3 for every n >= 0.

    Proof, by induction on n. Let f(n) = k(7^n - 1). Multiplied out,
        f(n) = k(7^n - 1)

    Recurrence. A term n^d * b^n obeys any recurrence whose characteristic
    polynomial has the factor (x - b)^(d+1), and a term with no power has b = 1.
    So every term of f obeys the one whose polynomial is
        (x - 7)(x - 1) = x^2 - 8x + 7
    That is, for every n >= 0,
        f(n+2) = 8f(n+1) - 7f(n)

    Starting cases.
        f(0) = 0 = 3 * 0
        f(1) = 6k = 3 * 2k

    Step. Suppose that f(n) and f(n+1) are multiples of 3.
    By the recurrence, f(n+2) is a sum of whole multiples of them, so it is
    a multiple of 3 too. Hence 3 divides f(n) for every n >= 0.
    """))
}

test "what solve prints is right for the model" (
  fixed: Sample,
  per_k: Sample,
  start: Start,
  divisor: SmallDivisor,
) with scenarios {
  parity = each(Parity.all)
  with_tool(() => {
    text = "{model.text_of(fixed, start)} + k({model.text_of(per_k, start)})"
    run = run_command("solve '{text}' --by {divisor} {range_options(start, parity)}")
    expect run.exit_code == proof_reader.read_solve(run.stdout, text, start, parity, divisor)
    constants = model.constants(fixed, per_k, start, parity, divisor)
    least = constants.first() else {
      expect run.exit_code == 1 and run.stdout.starts_with("No k makes")
      return
    }

    step = divisor / constants.size
    members = if least == 0 { "{step}j" } else { "{step}j + {least}" }
    expect run.exit_code == 0
    expect run.stdout.contains(
      if step == 1 { "Every whole number k" } else { "exactly k = {members}, " }
    )
  })
}

test "each line is right in an exercise with k, for each small divisor" with scenarios {
  text = each(exercises_with_k)
  start = each(-2, 0, 1, 3)
  parity = each(Parity.all)
  with_tool(
    () => for divisor in [1, 2, 3, 4, 6, 8, 9, 12, 24] {
      run = run_command("solve '{text}' --by {divisor} {range_options(start, parity)}")
      expect run.exit_code == proof_reader.read_solve(run.stdout, text, start, parity, divisor)
    }
  )
}

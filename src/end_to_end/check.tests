// `check`, with its proofs and counterexamples.
import big { Integer }
import server/scenarios { run_command }
import ../divisibility
import ../main { exercises, expect_output, range_options, with_tool }
import ../model { Sample, SmallDivisor, Start }
import ../proof_reader
import ../range { Parity }

test "a true claim gets its proof" with scenarios {
  with_tool(() => expect_output("check '4^n  +\n15n - 1' --by 9", 0, """
    True: 4^n + 15n - 1 is divisible by 9 for every n >= 1.

    Proof, by induction on n. Let f(n) = 4^n + 15n - 1. Multiplied out,
        f(n) = 4^n + 15n - 1

    Recurrence. A term n^d * b^n obeys any recurrence whose characteristic
    polynomial has the factor (x - b)^(d+1), and a term with no power has b = 1.
    So every term of f obeys the one whose polynomial is
        (x - 4)(x - 1)^2 = x^3 - 6x^2 + 9x - 4
    That is, for every n >= 1,
        f(n+3) = 6f(n+2) - 9f(n+1) + 4f(n)

    Starting cases.
        f(1) = 18 = 9 * 2
        f(2) = 45 = 9 * 5
        f(3) = 108 = 9 * 12

    Step. Suppose that f(n), f(n+1) and f(n+2) are multiples of 9.
    By the recurrence, f(n+3) is a sum of whole multiples of them, so it is
    a multiple of 9 too. Hence 9 divides f(n) for every n >= 1.
    """))
}

test "a formula that's always 0 needs no starting cases" with scenarios {
  with_tool(() => expect_output("check '4^n - 2^(2n)' --by 7", 0, """
    True: 4^n - 2^(2n) is divisible by 7 for every n >= 1.

    Proof. Let f(n) = 4^n - 2^(2n). Multiplied out, all its terms cancel, so
        f(n) = 0
    This recurrence needs no starting cases, and 0 is a multiple of every number.
    """))
}

test "a false claim gets its smallest counterexample" with scenarios {
  with_tool(() => {
    expect_output("check -n^2 --by 4 --from -2", 1, """
      False: -n^2 is not always divisible by 4 for n >= -2.

      The smallest counterexample is n = -1. With f(n) = -n^2,
          f(-1) = -1 = 4 * (-1) + 3

      It holds for each n before that:
          f(-2) = -4 = 4 * (-1)
      """)
    expect_output("check n --by 7 --from 100000000000000000000", 1, """
      False: n is not always divisible by 7 for n >= 100000000000000000000.

      The smallest counterexample is n = 100000000000000000000. With f(n) = n,
          f(100000000000000000000) = 100000000000000000000 = 7 * 14285714285714285714 + 2

      That is the first n in the range.
      """)
  })
}

test "a false claim of high degree doesn't wait for a recurrence" with scenarios {
  value = Integer.from_int(2).pow(20000).sub_int(2)
  with_tool(() => expect_output("check 'n^20000 - n' --by 7", 1, """
    False: n^20000 - n is not always divisible by 7 for n >= 1.

    The smallest counterexample is n = 2. With f(n) = n^20000 - n,
        f(2) = {value} = 7 * {divisibility.divide(value, Integer.from_int(7)).quotient} + 2

    It holds for each n before that:
        f(1) = 0 = 7 * 0
    """))
}

test "what check prints is right for the model" (
  sample: Sample,
  start: Start,
  divisor: SmallDivisor,
) with scenarios {
  parity = each(Parity.all)
  with_tool(() => {
    text = model.text_of(sample, start)
    run = run_command("check '{text}' --by {divisor} {range_options(start, parity)}")
    expect run.exit_code == proof_reader.read_check(run.stdout, text, start, parity, divisor)
    match model.first_failure(sample, start, parity, divisor) {
      some(n) => expect run.exit_code == 1 and run.stdout.contains("counterexample is n = {n}. ")
      none => expect run.exit_code == 0
    }
  })
}

test "each line is right in an exercise, for each small divisor" with scenarios {
  text = each(exercises)
  start = each(-2, 0, 1, 3)
  parity = each(Parity.all)
  with_tool(() => {
    largest_run = run_command("largest '{text}' {range_options(start, parity)}")
    expect largest_run.exit_code
      == proof_reader.read_largest(largest_run.stdout, text, start, parity)
    for divisor in 1..=12 {
      run = run_command("check '{text}' --by {divisor} {range_options(start, parity)}")
      expect run.exit_code == proof_reader.read_check(run.stdout, text, start, parity, divisor)
    }
  })
}

// `--odd` and `--even`. The tests that compare with a model, in the other files, try them too.
import server/scenarios { run_command }
import ../main { expect_output, expect_refusal, with_tool }

test "a claim about odd n or even n gets a recurrence in steps of 2" with scenarios {
  with_tool(() => {
    expect_output("check 'n^2 - 1' --by 8 --odd", 0, """
      True: n^2 - 1 is divisible by 8 for every odd n >= 1.

      Proof, by induction on n. Let f(n) = n^2 - 1. Multiplied out,
          f(n) = n^2 - 1

      Recurrence, in steps of 2. A term n^d * b^n obeys any recurrence whose
      characteristic polynomial has the factor (x - b^2)^(d+1), and a term with no
      power has b = 1. So every term of f obeys the one whose polynomial is
          (x - 1)^3 = x^3 - 3x^2 + 3x - 1
      That is, for every odd n >= 1,
          f(n+6) = 3f(n+4) - 3f(n+2) + f(n)

      Starting cases.
          f(1) = 0 = 8 * 0
          f(3) = 8 = 8 * 1
          f(5) = 24 = 8 * 3

      Step. Suppose that f(n), f(n+2) and f(n+4) are multiples of 8.
      By the recurrence, f(n+6) is a sum of whole multiples of them, so it is
      a multiple of 8 too. Hence 8 divides f(n) for every odd n >= 1.
      """)
    expect_output("check 'n^3 - 4n' --even --by 48 --from 0", 0, """
      True: n^3 - 4n is divisible by 48 for every even n >= 0.

      Proof, by induction on n. Let f(n) = n^3 - 4n. Multiplied out,
          f(n) = n^3 - 4n

      Recurrence, in steps of 2. A term n^d * b^n obeys any recurrence whose
      characteristic polynomial has the factor (x - b^2)^(d+1), and a term with no
      power has b = 1. So every term of f obeys the one whose polynomial is
          (x - 1)^4 = x^4 - 4x^3 + 6x^2 - 4x + 1
      That is, for every even n >= 0,
          f(n+8) = 4f(n+6) - 6f(n+4) + 4f(n+2) - f(n)

      Starting cases.
          f(0) = 0 = 48 * 0
          f(2) = 0 = 48 * 0
          f(4) = 48 = 48 * 1
          f(6) = 192 = 48 * 4

      Step. Suppose that f(n), f(n+2), ..., f(n+6) are multiples of 48.
      By the recurrence, f(n+8) is a sum of whole multiples of them, so it is
      a multiple of 48 too. Hence 48 divides f(n) for every even n >= 0.
      """)
  })
}

test "a false claim about odd n lists the odd n before its counterexample" with scenarios {
  with_tool(() => {
    expect_output("check 'n^2 - 1' --by 16 --odd --from 7", 1, """
      False: n^2 - 1 is not always divisible by 16 for odd n >= 7.

      The smallest counterexample is n = 11. With f(n) = n^2 - 1,
          f(11) = 120 = 16 * 7 + 8

      It holds for each odd n before that:
          f(7) = 48 = 16 * 3
          f(9) = 80 = 16 * 5
      """)
  })
}

test "a counterexample's earlier odd n may be negative" with scenarios {
  with_tool(() => expect_output("check '--n^2-1' --by 16 --odd --from -2", 1, """
    False: --n^2-1 is not always divisible by 16 for odd n >= -1.

    The smallest counterexample is n = 3. With f(n) = --n^2-1,
        f(3) = 8 = 16 * 0 + 8

    It holds for each odd n before that:
        f(-1) = 0 = 16 * 0
        f(1) = 0 = 16 * 0
    """))
}

test "a formula that's 0 only for odd n is proved so by its recurrence" with scenarios {
  with_tool(() => expect_output("largest '2^n + (-2)^n' --odd --classroom", 1, """
    No largest: 2^n + (-2)^n is 0 for every odd n >= 1, so every number divides it.

    Proof, by induction on n. Let f(n) = 2^n + (-2)^n. Multiplied out,
        f(n) = 2^n + (-2)^n

    Recurrence, in steps of 2. A term n^d * b^n obeys any recurrence whose
    characteristic polynomial has the factor (x - b^2)^(d+1), and a term with no
    power has b = 1. So every term of f obeys the one whose polynomial is
        x - 4
    That is, for every odd n >= 1,
        f(n+2) = 4f(n)

    Starting cases.
        f(1) = 0

    Step. Suppose that f(n) is 0.
    By the recurrence, f(n+2) is 0 too. Hence f(n) = 0 for every odd n >= 1.
    """))
}

test "largest and solve take odd n or even n too" with scenarios {
  with_tool(() => {
    expect_output("largest '2^n - 1' --even", 0, """
      The largest number that divides 2^n - 1 for every even n >= 2 is 3.

      Proof, by induction on n. Let f(n) = 2^n - 1. Multiplied out,
          f(n) = 2^n - 1

      Recurrence, in steps of 2. A term n^d * b^n obeys any recurrence whose
      characteristic polynomial has the factor (x - b^2)^(d+1), and a term with no
      power has b = 1. So every term of f obeys the one whose polynomial is
          (x - 4)(x - 1) = x^2 - 5x + 4
      That is, for every even n >= 2,
          f(n+4) = 5f(n+2) - 4f(n)

      Starting cases.
          f(2) = 3 = 3 * 1
          f(4) = 15 = 3 * 5

      Step. Suppose that f(n) and f(n+2) are multiples of 3.
      By the recurrence, f(n+4) is a sum of whole multiples of them, so it is
      a multiple of 3 too. Hence 3 divides f(n) for every even n >= 2.

      No larger number does. It would have to divide all the starting values, and
      their greatest common divisor is 3.
      """)
    expect_output("solve '3^n + k' --by 4 --odd", 0, """
      k = 1 makes 3^n + k divisible by 4 for every odd n >= 1.
      The constants that do are exactly k = 4j + 1, for any whole number j.

      Proof, by induction on n. Let f(n) = 3^n + k. Multiplied out,
          f(n) = 3^n + k

      Recurrence, in steps of 2. A term n^d * b^n obeys any recurrence whose
      characteristic polynomial has the factor (x - b^2)^(d+1), and a term with no
      power has b = 1. So every term of f obeys the one whose polynomial is
          (x - 9)(x - 1) = x^2 - 10x + 9
      That is, for every odd n >= 1,
          f(n+4) = 10f(n+2) - 9f(n)

      Starting cases, with k = 4j + 1.
          f(1) = k + 3 = 4j + 4 = 4 * (j + 1)
          f(3) = k + 27 = 4j + 28 = 4 * (j + 7)

      Step. Suppose that f(n) and f(n+2) are multiples of 4.
      By the recurrence, f(n+4) is a sum of whole multiples of them, so it is
      a multiple of 4 too. Hence 4 divides f(n) for every odd n >= 1.

      No other k works, since these values have to be multiples of 4:
          f(1) = k + 3, which leaves k = 4j + 1
      """)
  })
}

test "a classroom proof about odd n steps by 2, and so do its lemmas" with scenarios {
  with_tool(() => {
    expect_output("check '2^n + 1' --by 3 --odd --classroom", 0, """
      True: 2^n + 1 is divisible by 3 for every odd n >= 1.

      Proof, by induction on n. Let f(n) = 2^n + 1. Multiplied out,
          f(n) = 2^n + 1

      Base case.
          f(1) = 3 = 3 * 1

      Step. Suppose that f(n) = 3a, for a whole number a. Then
          f(n+2) = 4 * 2^n + 1
                 = 4f(n) - 3
                 = 3(4a - 1)
      So 3 divides f(n+2) too. Hence 3 divides f(n) for every odd n >= 1.
      """)
    expect_output("largest 'n^2 - 1' --odd --classroom", 0, """
      The largest number that divides n^2 - 1 for every odd n >= 1 is 8.

      Lemma 1. 2 divides g_1(n) for every odd n >= 1, where
          g_1(n) = n + 1

      Base case.
          g_1(1) = 2 = 2 * 1

      Step. Suppose that g_1(n) = 2a, for a whole number a. Then
          g_1(n+2) = n + 3
                   = g_1(n) + 2
                   = 2(a + 1)
      So 2 divides g_1(n+2) too. Hence 2 divides g_1(n) for every odd n >= 1.

      Proof, by induction on n. Let f(n) = n^2 - 1. Multiplied out,
          f(n) = n^2 - 1

      Base case.
          f(1) = 0 = 8 * 0

      Step. Suppose that f(n) = 8a, for a whole number a.
      By Lemma 1, g_1(n) = 2b, for a whole number b. Then
          f(n+2) = n^2 + 4n + 3
                 = f(n) + 4n + 4
                 = f(n) + 4g_1(n)
                 = 8(a + b)
      So 8 divides f(n+2) too. Hence 8 divides f(n) for every odd n >= 1.

      No larger number does, since 8 is the greatest common divisor of
          f(1) = 0
          f(3) = 8
      """)
  })
}

test "without --from, odd n starts at 1 and even n at 2" with scenarios {
  command = each("check n --by 2", "largest n", "solve n+k --by 2")
  with_tool(() => {
    expect run_command("{command} --odd").stdout.lines()[0].contains(" odd n >= 1")
    expect run_command("{command} --even").stdout.lines()[0].contains(" even n >= 2")
  })
}

test "a --from of the other parity starts the range at the next number" with scenarios {
  with_tool(() => {
    expect_output("check n --by 2 --odd --from 2", 1, """
      False: n is not always divisible by 2 for odd n >= 3.

      The smallest counterexample is n = 3. With f(n) = n,
          f(3) = 3 = 2 * 1 + 1

      That is the first n in the range.
      """)
    expect run_command("largest n --even --from -100000000000000000001").stdout.starts_with(
      "The largest number that divides n for every even n >= -100000000000000000000 is 2."
    )
  })
}

test "an exponent has to be whole only from the first odd n or even n" with scenarios {
  with_tool(() => {
    expect run_command("check '2^(n-2) - 1' --by 3 --even").exit_code == 0
    expect run_command("check '2^(n-1) - 1' --by 3 --odd --from 0").exit_code == 0
    expect_refusal(
      "check '2^(n-2) - 1' --by 3 --odd",
      "an exponent is negative at the first n, which --from sets",
    )
  })
}

// `largest`, with its proofs and "No largest".
import server/scenarios { run_command }
import ../main { expect_output, range_options, with_tool }
import ../model { Sample, Start }
import ../proof_reader
import ../range { Parity }

test "the largest divisor comes with its proof" with scenarios {
  with_tool(() => {
    expect_output("largest '12 * 7^n' --from 0", 0, """
      The largest number that divides 12 * 7^n for every n >= 0 is 12.

      Proof, by induction on n. Let f(n) = 12 * 7^n. Multiplied out,
          f(n) = 12 * 7^n

      Recurrence. A term n^d * b^n obeys any recurrence whose characteristic
      polynomial has the factor (x - b)^(d+1), and a term with no power has b = 1.
      So every term of f obeys the one whose polynomial is
          x - 7
      That is, for every n >= 0,
          f(n+1) = 7f(n)

      Starting cases.
          f(0) = 12 = 12 * 1

      Step. Suppose that f(n) is a multiple of 12.
      By the recurrence, f(n+1) is a whole multiple of it, so it is
      a multiple of 12 too. Hence 12 divides f(n) for every n >= 0.

      No larger number does. It would have to divide all the starting values, and
      their greatest common divisor is 12.
      """)
    expect_output("largest 'n - n'", 1, """
      No largest: n - n is 0 for every n >= 1, so every number divides it.

      Proof. Let f(n) = n - n. Multiplied out, all its terms cancel, so
          f(n) = 0
      This recurrence needs no starting cases, and 0 is a multiple of every number.
      """)
  })
}

test "a formula that's 0 without canceling is proved to be 0" with scenarios {
  with_tool(() => {
    run = run_command("largest 'n * 0^n' --from 0")
    expect run.exit_code == 1 and run.stdout.ends_with("""
      Starting cases.
          f(0) = 0
          f(1) = 0

      Step. Suppose that f(n) and f(n+1) are 0.
      By the recurrence, f(n+2) is 0 too. Hence f(n) = 0 for every n >= 0.

      """)
  })
}

test "what largest prints is right for the model" (sample: Sample, start: Start) with scenarios {
  parity = each(Parity.all)
  with_tool(() => {
    text = model.text_of(sample, start)
    run = run_command("largest '{text}' {range_options(start, parity)}")
    expect run.exit_code == proof_reader.read_largest(run.stdout, text, start, parity)
    divisor = model.largest_divisor(sample, start, parity)
    if divisor.is_zero() {
      expect run.exit_code == 1 and run.stdout.starts_with("No largest")
    } else {
      expect run.exit_code == 0 and run.stdout.lines()[0].ends_with(" is {divisor}.")
    }
  })
}

// Formulas that are pasted from a worksheet, a web page or LaTeX.
import server/scenarios { CommandResult, run_command }
import ../main { expect_output, with_tool }

// Expects the answer to the plain formula, word for word, but quoting the pasted one.
fn expect_same_answer(command: Str, pasted: Str, plain: Str, exit_code: Int) {
  expected = run_command("{command} '{plain}'")
  expect expected.exit_code == exit_code
  stdout = expected.stdout.replace(plain, pasted)
  expect run_command("{command} '{pasted}'") == CommandResult { exit_code, stdout }
}

test "each command answers a pasted formula as it does the plain one" with scenarios {
  with_tool(() => {
    expect_same_answer("check --by 17", `3\cdot 5^{2n+1} + 2^{3n+1}`, "3*5^(2n+1) + 2^(3n+1)", 0)
    expect_same_answer("largest", "-[𝑛^5 – 𝑛]", "-(n^5-n)", 0)
    expect_same_answer("solve --by 3", "2^𝑛 ‑ 𝑘⋅2", "2^n-k*2", 1)
  })
}

test "raised exponents get the answers of those on the line" with scenarios {
  with_tool(() => {
    expect_output("check 'n³ – n' --by 12", 1, """
      False: n³ – n is not always divisible by 12 for n >= 1.

      The smallest counterexample is n = 2. With f(n) = n³ – n,
          f(2) = 6 = 12 * 0 + 6

      It holds for each n before that:
          f(1) = 0 = 12 * 0
      """)
    expect_same_answer("largest", "2ⁿ⁺¹ + 3²ⁿ⁻¹", "2^(n+1) + 3^(2n-1)", 0)
    expect_same_answer("solve --by 9", "4ⁿ+15𝑛+𝑘", "4^n+15n+k", 0)
  })
}

test "a formula can leave out a * after either kind of exponent" with scenarios {
  with_tool(() => expect_output("check '[3²n + n^2 3^n]' --by 4", 1, """
    False: [3²n + n^2 3^n] is not always divisible by 4 for n >= 1.

    The smallest counterexample is n = 2. With f(n) = [3²n + n^2 3^n],
        f(2) = 54 = 4 * 13 + 2

    It holds for each n before that:
        f(1) = 12 = 4 * 3
    """))
}

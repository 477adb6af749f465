// `--help`.
import server/scenarios { run_command }
import ../main { expect_output, with_tool }

test "the help lists each command, and each command's options" with scenarios {
  with_tool(() => {
    expect_output("--help", 0, """
      usage: divisible COMMAND
      Settles whether a formula in n, such as "4^n + 15n - 1", is always divisible by a number.
      With --classroom, check and largest print the proof that a pupil would write.
      With --odd or --even, the question is about those n only.
        check FORMULA    prove the claim, or find its smallest counterexample
        largest FORMULA  find the largest number that divides every value
        solve FORMULA    find each constant k that makes the claim true
        -h, --help
      """)
    expect_output("check --help", 0, """
      usage: divisible check [options] FORMULA
      prove the claim, or find its smallest counterexample
        --by DIVISOR  the number that should divide every value (required)
        --from N      the first n in the range (1 by default)
        --odd         ask about odd n only
        --even        ask about even n only (from 2 by default)
        --classroom   print the proof that a pupil would write (not with solve)
        -h, --help
      """)
    expect_output("largest --help", 0, """
      usage: divisible largest [options] FORMULA
      find the largest number that divides every value
        --from N     the first n in the range (1 by default)
        --odd        ask about odd n only
        --even       ask about even n only (from 2 by default)
        --classroom  print the proof that a pupil would write
        -h, --help
      """)
    expect_output("solve --help", 0, """
      usage: divisible solve [options] FORMULA
      find each constant k that makes the claim true
        --by DIVISOR  the number that should divide every value (required)
        --from N      the first n in the range (1 by default)
        --odd         ask about odd n only
        --even        ask about even n only (from 2 by default)
        --classroom   print the proof that a pupil would write (not with solve)
        -h, --help
      """)
  })
}

test "the help shows --classroom" with scenarios {
  command = each("", "check ", "largest ")
  with_tool(() => expect run_command("{command}--help").stdout.contains("--classroom"))
}

test "the help shows --odd and --even" with scenarios {
  command = each("", "check ", "largest ", "solve ")
  with_tool(() => {
    help = run_command("{command}--help").stdout
    expect help.contains("--odd") and help.contains("--even")
  })
}

test "no option that a command's help lists is called unknown" with scenarios {
  command = each("check", "largest", "solve")
  with_tool(() => {
    help = run_command("{command} --help")
    expect run_command("{command} --clasroom --help") == help
    for name in help.stdout.words().filter(word => word.starts_with("--")) {
      expect not run_command("{name} {command}").stderr.contains("has no option")
      expect not run_command("{command} n n -- {name}").stderr.contains("has no option")
    }
  })
}

// Questions that are refused, with their reasons and places.
import server/scenarios { run_command }
import ../main { expect_refusal, with_tool }

// Returns the character that a refusal sends its reader to.
fn blamed_character(formula: Str, refusal: Str) -> Char? {
  (place, _) = refusal.trim_prefix("divisible: ").cut_text(" of the formula: ")
  (before, column) = place.cut_text("column ")
  line = if before.is_empty() { "1" } else { before.trim_prefix("line ").trim_suffix(", ") }
  lines = formula.lines()
  characters = (try lines.get(try line.to_int() - 1)).char_list()
  characters.get(try (try column).to_int() - 1)
}

type Gap = Int where 0 <= it <= 5

// Each command, with the arguments that may follow it. Some have other mistakes too.
const command_lines = [
  "check n --by 2",
  "check --from=0 --by 2 --odd --classroom -n",
  "check --by 2",
  "check n",
  "check n --by 0",
  "largest",
  "largest --even --from 3 -- --n^3+n",
  "largest n --odd --even",
  "solve n+k --by 2",
  "solve n/k --by x",
]

// The question as a whole.

test "a question that can't be answered is refused, with the reason" with scenarios {
  with_tool(() => {
    for (formula, message) in [
      ("2n +", "column 5 of the formula: expected a number, n, k or an opening bracket"),
      ("n^n", "only a whole number can be raised to a power that has n in it"),
      ("2^(n^2)", "an exponent has to be a number, or linear in n, such as 2n + 1"),
      ("2^(9-n)", "an exponent that falls as n grows would become negative"),
      ("2^(n-2)", "an exponent is negative at the first n, which --from sets"),
      ("9^9^99", "an exponent is too large for its power to be worked out"),
      ("n + k", "the formula has the unknown k, so use solve, or put a number in its place"),
    ] {
      expect_refusal("check '{formula}' --by 3", message)
    }

    expect_refusal("check '{"(".repeat(600)}' --by 3", "the formula is nested too deeply")
    expect_refusal(
      "largest 'n + 0k'",
      "the formula has the unknown k, so use solve, or put a number in its place",
    )
    expect_refusal("solve n --by 3", "the formula has no k to solve for")
    expect_refusal("solve k^n --by 3", "k can't be multiplied by itself, or be part of a power")
    expect_refusal("check n --by 0", "--by: has to be 1 or more (see --help)")
    expect_refusal("check n --by -3", "--by: has to be 1 or more (see --help)")
    expect_refusal("check n", "--by is needed (see --help)")
  })
}

test "solve refuses --classroom, and says what to do" with scenarios {
  formula = each("4^n + 15n + k", "n", "2n +")
  with_tool(
    () => expect_refusal(
      "solve '{formula}' --by 9 --classroom",
      "solve has no --classroom, so put a number in place of k and use check",
    )
  )
}

test "--odd and --even together are refused, before the formula is read" with scenarios {
  command = each("check --by 2", "largest", "solve --by 2", "solve --by 2 --classroom")
  formula = each("n^2 + n", "n + k", "2n +")
  with_tool(
    () => expect_refusal(
      "{command} '{formula}' --odd --even",
      "--odd and --even can't be used together, since no n is both",
    )
  )
}

// Mistakes in the formula.

test "a mistake past the first line is reported with its line" with scenarios {
  with_tool(
    () => expect_refusal(
      "check '4^n +\n15x - 1' --by 9",
      "line 2, column 3 of the formula: the only letters are n, and k for an unknown constant",
    )
  )
}

test "a refusal points at the mistake, however the formula is laid out" (gaps: [Gap; 14])
    with scenarios {
  tokens = ["2", "×", "n", "−", "(", "3", "^", "n", ")", `\cdot`, "[", "𝑛", "]", "ⁿ⁺¹"]
  spaces = ["", " ", "\t", "\n", "\r\n", "\u{a0}"]
  pieces = List.filled_by(tokens.size, i => "{spaces[gaps[i]]}{tokens[i]}")
  with_tool(
    () => for at in 0..=pieces.size {
      formula = "{pieces[..at].join("")}?{pieces[at..].join("")}"
      expect blamed_character(formula, run_command("largest '{formula}'").stderr) == '?'
    }
  )
}

test "a pasted space between digits is refused as a plain one is" with scenarios {
  with_tool(() => {
    expect_refusal(
      "largest 'n + 1\u{202f}000'",
      "column 7 of the formula: expected an operator before this number",
    )
  })
}

test "raised exponents get the refusals of those on the line" with scenarios {
  with_tool(() => {
    expect_refusal("largest 'n⁻¹'", "an exponent is negative at the first n, which --from sets")
    expect_refusal("largest 'nⁿ'", "only a whole number can be raised to a power that has n in it")
    expect_refusal(
      "check '2ⁿ⁺ 1' --by 2",
      "column 5 of the formula: the raised exponent is unfinished",
    )
    expect_refusal(
      "largest '𝑛 + 2ⁿ\n ⁺⁺¹'",
      "line 2, column 3 of the formula: expected a number, n, k or an opening bracket",
    )
    expect_refusal(
      "check 'n³\u{200b} - n' --by 6",
      "column 3 of the formula: a formula can't have the character U+200B",
    )
  })
}

test "a stray raised bracket is reported at its own place" with scenarios {
  reason = "column 5 of the formula: this raised bracket closes no raised one"
  with_tool(() => {
    expect_refusal("check '2ⁿ⁺¹⁾ + 3²ⁿ⁻¹' --by 7", reason)
    expect_refusal("check '2ⁿ⁺¹⁾\n  + 3²ⁿ⁻¹' --by 7", reason)
  })
}

test "pasted LaTeX is refused with its command" with scenarios {
  with_tool(() => {
    expect_refusal(
      `check '\left(2n+7\right)3^n + 9' --by 36`,
      `column 1 of the formula: a formula can't have '\left', since only \cdot and \times are read`,
    )
    expect_refusal(
      `largest '3\,n'`,
      `column 2 of the formula: a formula can't have '\,', since only \cdot and \times are read`,
    )
    expect_refusal(
      "largest '𝑛² +\r\n\n 𝑛\\!'",
      `line 3, column 3 of the formula: a formula can't have '\!', since only \cdot and \times are read`,
    )
  })
}

test "a misplaced \\cdot is reported with its line and column" with scenarios {
  with_tool(
    () => expect_refusal(
      "largest 'n³ +\n \\cdot 2'",
      `line 2, column 2 of the formula: expected a number, n, k or an opening bracket before '\cdot' (only \cdot and \times are read, each as a *)`,
    )
  )
}

// Mistakes in the options.

test "an option that the command doesn't have is named" with scenarios {
  with_tool(() => {
    expect_refusal(
      "check '7^n - 1' --by 6 --clasroom",
      "check has no option --clasroom (see --help)",
    )
    expect_refusal("largest 'n^3 - n' --by 6", "largest has no option --by (see --help)")
  })
}

test "an unknown option is named wherever it stands, whatever else is wrong" with scenarios {
  words = each(command_lines).words().list()
  command = words[0]
  names = ["--x", "--nx", "--kind", "--N", "--od", "--odds", "--by6", "--dry-run", "--чёт", "--by"]
  with_tool(
    () => for name in names.filter(name => name != "--by" or command == "largest") {
      for at in 0..=words.size {
        for value in ["", "=6", " 6"] {
          expect_refusal(
            "{words[..at].join(" ")} {name}{value} {words[at..].join(" ")}",
            "{command} has no option {name} (see --help)",
          )
        }
      }
    }
  )
}

test "dashes before a number, a bracket, or only n and k still start a formula" with scenarios {
  formula = each("-n", "--n^3+n", "--nn", "--𝑛", "--nⁿ⁻ⁿ", "--2n", "--(n)", "---n", `--n\cdotn`)
  with_tool(() => {
    expect run_command("largest '{formula}'").exit_code == 0
    expect run_command("solve '--kn+{formula}' --by 1").exit_code == 0

    // Nor is it taken for an option when something else is wrong.
    expect_refusal("check '{formula}'", "--by is needed (see --help)")
    expect_refusal(
      "largest '{formula}+x'",
      "column {formula.char_count() + 2} of the formula: the only letters are n, and k for an unknown constant",
    )
  })
}

test "an option takes up to 5,000 digits, and the formula any number of them" with scenarios {
  longest = "9".repeat(5000)
  with_tool(() => {
    expect run_command("check {longest}{longest}n --by {longest} --from -{longest}").exit_code == 0
    expect_refusal("check n --by 9{longest}", "--by can have up to 5,000 digits")
    expect_refusal("largest n --from 9{longest}", "--from can have up to 5,000 digits")
    expect_refusal("largest n --from=9{longest}", "--from can have up to 5,000 digits")
  })
}

test "a number that's too long is told its limit, and any other text isn't" with scenarios {
  (command, option) = each(
    ("check n", "--by"),
    ("solve n+k", "--by"),
    ("check n --by 2", "--from"),
    ("solve n+k --by 2", "--from"),
    ("largest n", "--from"),
  )
  with_tool(
    () => for separator in [" ", "="] {
      for sign in ["", "+", "-"] {
        for digits in ["9".repeat(5001), "{"0".repeat(5000)}1", "1".repeat(20_000)] {
          arguments = "{command} {option}{separator}{sign}{digits}"
          expect_refusal(arguments, "{option} can have up to 5,000 digits")
          expect_refusal("{arguments}x", "{option} must be a whole number (see --help)")
        }
      }
    }
  )
}

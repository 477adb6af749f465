// What the tests in end_to_end/ share. They run the real main on a simulated machine, and each file
// there has one subject.
import server/scenarios { CommandResult, run_command }
import ./model
import ./range { Parity }

pub fn with_tool(scene: fn()) { scenarios.run(main, autostart: false, scene) }

pub fn expect_output(arguments: Str, exit_code: Int, output: Str) {
  expect run_command(arguments) == CommandResult { exit_code, stdout: "{output}\n" }
}

pub fn expect_refusal(arguments: Str, message: Str) {
  expect run_command(arguments) == CommandResult { exit_code: 2, stderr: "divisible: {message}\n" }
}

pub fn range_options(start: Int, parity: Parity) -> Text {
  "--from {start}{model.option_for(parity)}"
}

// Drawn formulas mostly fail at their first n, or have no constant. These have large divisors, late
// counterexamples, and constants that take several values to narrow down.
pub const exercises = [
  "n^5 - n",
  "-n(n+1)(n+2)(n+3)",
  "(n-1)(n-2)(n-3)(n-4)",
  "4^(n+2) + 15n + 29",
  "(2n+7)3^(n+2) + 81",
  "2^(n+2) - (-1)^(n+2)",
  "n(-2)^(n+3) + 6 * 0^(n+2)",
  "5^(2n+5) + 7 * 13^(n+2)",
  "n * 0^(n+2)",
  "(n+2) * 0^(n+2)",
  "n - n",
  "2^(n+2) + (-2)^(n+2)",
  "n(-3)^(n+2) + 3^(n+2) + 2^(n+4)",
  "(n-1)(n-3)(n-5)",
]

// Says on standard error why a question can't be answered.
import big
import cli
import io
import scan
import system
import ./answers { Answer }
import ./command_line { Misuse }
import ./constant { NotLinear }
import ./expansion { Unsupported }
import ./terms { TooLarge }

// A failure whose reason has been printed.
pub data Refused { exit_code: u8 }

// Returns the answer, or else prints the reason that there's none, and fails with Refused.
pub fn unless_refused(
  attempt: fn() -> Answer fails cli.Error | scan.ParseError | TooDeep | TooLarge | Unsupported | NotLinear | Misuse,
) -> Answer {
  attempt() catch failure {
    arguments: List<Text> = Env.args().map(argument => "{argument}")

    // An unknown option is what any other failure most likely comes from, so it goes first.
    if command_line.unknown_option(arguments) is some(option) {
      fail refuse("{option.command} has no option {option.name} (see --help)")
    }

    fail match failure {
      cli.Error(error) => refuse_arguments(error, arguments)
      scan.ParseError(error) => refuse("{place_of(error)} of the formula: {error.message}")
      TooDeep(_) => refuse("the formula is nested too deeply")
      TooLarge(_) => refuse("an exponent is too large for its power to be worked out")
      Unsupported(reason) => refuse(unsupported_message(reason))
      NotLinear(_) => refuse("k can't be multiplied by itself, or be part of a power")
      Misuse(misuse) => refuse(misuse_message(misuse))
    }
  }
}

fn refuse(message: Str) -> Refused {
  Refused { exit_code: io.report(2, "divisible: {system.unquoted_line(message)}") }
}

fn refuse_arguments(error: cli.Error, arguments: [Text]) -> Refused {
  if command_line.has_too_many_digits(error, arguments) {
    return refuse("{error.name} can have up to {big.max_decimal_digits.with_commas()} digits")
  }

  Refused { exit_code: cli.report(error) }
}

table unsupported_message(reason: Unsupported) -> Str {
  :n_in_base_and_exponent => "only a whole number can be raised to a power that has n in it"
  :nonlinear_exponent     => "an exponent has to be a number, or linear in n, such as 2n + 1"
  :shrinking_exponent     => "an exponent that falls as n grows would become negative"
  :negative_exponent      => "an exponent is negative at the first n, which --from sets"
}

table misuse_message(misuse: Misuse) -> Str {
  :unexpected_constant  => "the formula has the unknown k, so use solve, or put a number in its place"
  :missing_constant     => "the formula has no k to solve for"
  :classroom_with_solve => "solve has no --classroom, so put a number in place of k and use check"
  :odd_and_even         => "--odd and --even can't be used together, since no n is both"
}

fn place_of(error: scan.ParseError) -> Text {
  if error.line == 1 { "column {error.column}" } else { "line {error.line}, column {error.column}" }
}

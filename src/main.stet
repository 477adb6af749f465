// The `divisible` command. It reads the question from its arguments, and prints the answer.
must only panic explicitly

import big { Integer }
import cli
import io
import scan
import system { Stdout }
import unicode
import ./answers { answer }
import ./command_line { ClaimOptions, Command, LargestOptions, Misuse }
import ./constant { NotLinear }
import ./expansion { Unsupported }
import ./signs
import ./terms { TooLarge }

table unsupported_message(reason: Unsupported) -> Str {
  :n_in_base_and_exponent => "only a whole number can be raised to a power that has n in it"
  :nonlinear_exponent     => "an exponent has to be a number, or linear in n, such as 2n + 1"
  :shrinking_exponent     => "an exponent that falls as n grows would become negative"
  :negative_exponent      => "an exponent is negative at the first n, which --from sets"
}

table misuse_message(misuse: Misuse) -> Str {
  :unexpected_constant  => "the formula has the unknown k, so use solve, or put a number in its place"
  :missing_constant     => "the formula has no k to solve for"
  :classroom_with_solve => "solve has no --classroom, so put a number in place of k and use check"
  :odd_and_even         => "--odd and --even can't be used together, since no n is both"
}

fn place_of(error: scan.ParseError) -> Text {
  if error.line == 1 { "column {error.column}" } else { "line {error.line}, column {error.column}" }
}

// Returns a reason that names the first option that the command doesn't have, if there is one. The
// library takes such an argument for a formula, since a formula may start with dashes too.
fn unknown_option(arguments: [Text]) -> Text? {
  command = try arguments.first_where(argument => argument is "check" | "largest" | "solve")
  option = try arguments.first_where(argument => is_option(argument) and lacks(command, argument))
  "{command} has no option {option.cut('=').0} (see --help)"
}

// Whether two dashes are followed by a word that no formula could have, unlike `--n^3+n` or `--𝑛ⁿ`.
fn is_option(argument: Str) -> Bool {
  plain_text = signs.plain_text(argument.strip_prefix("--") else return false)
  var input = scan.new(plain_text)
  word = input.eat_chars_while(unicode.is_letter)
  word.chars.any(letter => letter is not 'n' | 'k' | 'ⁿ')
}

fn lacks(command: Str, option: Str) -> Bool {
  {
    if command == "largest" {
      _ = cli.parse<LargestOptions>("divisible", [option])
    } else {
      _ = cli.parse<ClaimOptions>("divisible", [option])
    }
  } catch e {
    return e.reason is :unknown_option
  }

  false
}

// Returns the reason if an option's value was refused only for its length. The library says of that
// too that it isn't a whole number.
fn long_number(error: cli.Error, arguments: [Text]) -> Text? {
  if error.reason is not :invalid { return none }
  argument = try arguments.get(try error.position)
  value = argument.strip_prefix("{error.name}=") else argument
  if Integer.parse_decimal(value) is not none { return none }
  _ = try Integer.parse_decimal(value, system.no_limit)
  "{error.name} can have up to {big.max_decimal_digits.with_commas()} digits"
}

// The code that the runtime uses for lost output, which it reports only if main returns 0.
const lost_output: u8 = 101

fn refuse(message: Str) -> u8 { io.report(2, "divisible: {system.unquoted_line(message)}") }

fn main() -> u8 {
  // It prints the answer to the command that it was given, and nothing else.
  claim cli.read<Command> called
  claim every cli.read<Command>(_, _, _, _, _) returned command {
    if answer(command) returns found {
      verdict = if found.is_found { 0 } else { 1 }
      io.printed() == "{found.text}\n".bytes
        and result == if Stdout.flush returned :failed(_) { lost_output } else { verdict }
    } else {
      result == 2 and io.printed() == []
    }
  }

  // It exits with a verdict only if all of the answer has been written.
  claim if result <= 1 {
    after Console.print(_) returned _ { Stdout.flush returned :done }
  }

  arguments: List<Text> = Env.args().map(argument => "{argument}")
  command = cli.read<Command>("divisible") catch e {
    reason = unknown_option(arguments) else long_number(e, arguments)
    return if reason is some(words) { refuse(words) } else { cli.report(e) }
  }

  found = answer(command) catch e {
    if unknown_option(arguments) is some(reason) { return refuse(reason) }
    return match e {
      scan.ParseError(error) => refuse("{place_of(error)} of the formula: {error.message}")
      TooDeep(_) => refuse("the formula is nested too deeply")
      TooLarge(_) => refuse("an exponent is too large for its power to be worked out")
      Unsupported(reason) => refuse(unsupported_message(reason))
      NotLinear(_) => refuse("k can't be multiplied by itself, or be part of a power")
      Misuse(misuse) => refuse(misuse_message(misuse))
    }
  }

  Console.print(found.text)
  if Stdout.flush() is :failed(_) {
    return io.report(lost_output, "divisible: couldn't write the answer to standard output")
  }

  if found.is_found { 0 } else { 1 }
}

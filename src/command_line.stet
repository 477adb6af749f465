// The commands and their options, and the mistakes in them that the cli library doesn't tell apart.
// The comments on the commands and the options are the text of `--help`.
import big { Integer }
import cli
import scan
import system
import unicode
import ./divisibility { Divisor, Whole }
import ./range { Range }
import ./signs

// Settles whether a formula in n, such as "4^n + 15n - 1", is always divisible by a number.
// With --classroom, check and largest print the proof that a pupil would write.
// With --odd or --even, the question is about those n only.
pub type Command =
  // prove the claim, or find its smallest counterexample
  | check(formula: cli.AnyText, ClaimOptions)
  // find the largest number that divides every value
  | largest(formula: cli.AnyText, LargestOptions)
  // find each constant k that makes the claim true
  | solve(formula: cli.AnyText, ClaimOptions)

pub data ClaimOptions {
  divisor: Divisor,  // the number that should divide every value
  which_n: RangeOptions,
  is_classroom: Bool,  // print the proof that a pupil would write (not with solve)
}

pub data LargestOptions {
  which_n: RangeOptions,
  is_classroom: Bool,  // print the proof that a pupil would write
}

pub data RangeOptions {
  start: Integer = Integer.from_int(1),  // the first n in the range
  is_odd: Bool,                          // ask about odd n only
  is_even: Bool,                         // ask about even n only (from 2 by default)
}

Command is cli.Cli
ClaimOptions is cli.Cli { divisor as "--by DIVISOR", is_classroom as "--classroom" }
LargestOptions is cli.Cli { is_classroom as "--classroom" }
RangeOptions is cli.Cli { start as "--from N", is_odd as "--odd", is_even as "--even" }

pub type Misuse = unexpected_constant | missing_constant | classroom_with_solve | odd_and_even

pub fn RangeOptions.range(self) -> Range {
  claim fails == (@is_odd and @is_even)
  claim every n: Whole {
    if succeeds {
      is_left_out = if n.value % 2 == 0 { @is_odd } else { @is_even }
      result.has(n.value) == (n.value >= @start.value() and not is_left_out)
    }
  }

  if @is_odd and @is_even { fail Misuse.odd_and_even }
  Range(@start, if @is_odd { :odd } else if @is_even { :even } else { :either })
}

pub data UnknownOption { command: Text, name: Text }

// Returns the first option that the command doesn't have, if there is one. The library takes such
// an argument for a formula, since a formula may start with dashes too.
pub fn unknown_option(arguments: [Text]) -> UnknownOption? {
  command = try arguments.first_where(is_command)
  names = Set.of(arguments.filter(is_option).map(option => "{option.cut('=').0}")).keys()
  UnknownOption { command, name: try names.first_where(name => lacks(command, name)) }
}

fn is_command(argument: Str) -> Bool {
  if argument.starts_with("-") { return false }
  rejection_of([argument]) is some(error) and not error.command.is_empty()
}

// Whether two dashes are followed by a word that no formula could have, unlike `--n^3+n` or `--𝑛ⁿ`.
fn is_option(argument: Str) -> Bool {
  plain_text = signs.plain_text(argument.strip_prefix("--") else return false)
  var input = scan.new(plain_text)
  word = input.eat_chars_while(unicode.is_letter)
  word.chars.any(letter => letter is not 'n' | 'k' | 'ⁿ')
}

// After a formula, an option that the command lacks is taken for a second formula.
fn lacks(command: Str, option: Str) -> Bool {
  rejection_of([command, "n", option]) is some(error) and error.reason is :too_many
}

// Tries some arguments on the library, so that only `Command` has to list the names. That's slow
// enough to notice on thousands of arguments, so the callers skip those that they can.
fn rejection_of(arguments: [Str]) -> cli.Error? {
  _ = cli.parse<Command>("divisible", arguments) catch error { return error }
  none
}

// Whether an option's value was rejected only for its length. The library says of that too that it
// isn't a whole number.
pub fn has_too_many_digits(error: cli.Error, arguments: [Text]) -> Bool {
  if error.reason is not :invalid { return false }
  argument = arguments.get(error.position else return false) else return false
  value = argument.strip_prefix("{error.name}=") else argument
  Integer.parse_decimal(value) is none and Integer.parse_decimal(value, system.no_limit) is not none
}

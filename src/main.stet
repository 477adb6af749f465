// The `divisible` command. It reads the question from its arguments, and prints the answer.
must only panic explicitly

import big { Integer }
import cli
import io
import scan
import system { Stdout }
import unicode
import ./constant { NotLinear }
import ./divisibility { Divisor, Whole }
import ./expansion { Unsupported }
import ./induction { always_divides }
import ./largest
import ./parser
import ./range { Range }
import ./report
import ./signs
import ./subject { Subject }
import ./terms { TooLarge }

// Settles whether a formula in n, such as "4^n + 15n - 1", is always divisible by a number.
// With --classroom, check and largest print the proof that a pupil would write.
// With --odd or --even, the question is about those n only.
type Command =
  // prove the claim, or find its smallest counterexample
  | check(formula: cli.AnyText, ClaimOptions)
  // find the largest number that divides every value
  | largest(formula: cli.AnyText, RangeOptions)
  // find each constant k that makes the claim true
  | solve(formula: cli.AnyText, ClaimOptions)

data ClaimOptions {
  divisor: Divisor,  // the number that should divide every value
  start: Integer = Integer.from_int(1),  // the first n in the range
  is_odd: Bool,  // ask about odd n only
  is_even: Bool,  // ask about even n only (from 2 by default)
  is_classroom: Bool,  // print the proof that a pupil would write (not with solve)
}

data RangeOptions {
  start: Integer = Integer.from_int(1),  // the first n in the range
  is_odd: Bool,                          // ask about odd n only
  is_even: Bool,                         // ask about even n only (from 2 by default)
  is_classroom: Bool,                    // print the proof that a pupil would write
}

Command is cli.Cli

RangeOptions is cli.Cli {
  start as "--from N", is_odd as "--odd", is_even as "--even", is_classroom as "--classroom"
}

ClaimOptions is cli.Cli {
  divisor as "--by DIVISOR",
  start as "--from N",
  is_odd as "--odd",
  is_even as "--even",
  is_classroom as "--classroom"
}

// `is_found` is false if the claim is refuted, or if what was asked for doesn't exist.
data Answer { text: Text, is_found: Bool }

type Misuse = unexpected_constant | missing_constant | classroom_with_solve | odd_and_even

fn ClaimOptions.range(self) -> Range { asked_range(@start, @is_odd, @is_even) }

fn RangeOptions.range(self) -> Range { asked_range(@start, @is_odd, @is_even) }

fn asked_range(least: Integer, is_odd: Bool, is_even: Bool) -> Range {
  claim fails == (is_odd and is_even)
  claim every n: Whole {
    if succeeds {
      is_left_out = if n.value % 2 == 0 { is_odd } else { is_even }
      result.has(n.value) == (n.value >= least.value() and not is_left_out)
    }
  }

  if is_odd and is_even { fail Misuse.odd_and_even }
  Range(least, if is_odd { :odd } else if is_even { :even } else { :either })
}

// Here and below, the claims tie the answer to the text, the range and the divisor that were asked
// for. The report's functions require the rest: that what they say is true of their subject.
fn check(text: Str, options: ClaimOptions) -> Answer {
  claim every k: Whole {
    if succeeds {
      result.is_found
        == always_divides(options.divisor.value(), parser.parse(text), options.range(), k.value)
    }
  }

  claim if succeeds and result.is_found {
    any report.true_claim(subject, divisor, _, is_classroom) returned words {
      words == result.text
        and subject.is_about(text, options.range())
        and divisor == options.divisor
        and is_classroom == options.is_classroom
    }
  }

  claim if succeeds and not result.is_found {
    any report.false_claim(subject, divisor, _) returned words {
      words == result.text
        and subject.is_about(text, options.range())
        and divisor == options.divisor
    }
  }

  subject = read_without_constant(text, options.range())
  match induction.decide(subject.formula, subject.range, options.divisor) {
    :always(induction) => Answer {
      text: report.true_claim(subject, options.divisor, induction, options.is_classroom),
      is_found: true,
    }
    :refuted(example) => Answer {
      text: report.false_claim(subject, options.divisor, example),
      is_found: false,
    }
  }
}

fn find_largest(text: Str, options: RangeOptions) -> Answer {
  // Only 0 is a multiple of 0.
  claim every k: Whole {
    if succeeds {
      result.is_found != always_divides(0, parser.parse(text), options.range(), k.value)
    }
  }

  claim if succeeds {
    any report.largest_divisor(subject, _, is_classroom) returned words {
      words == result.text
        and subject.is_about(text, options.range())
        and is_classroom == options.is_classroom
    }
  }

  subject = read_without_constant(text, options.range())
  found = largest.find(subject.formula, subject.range)
  Answer {
    text: report.largest_divisor(subject, found, options.is_classroom),
    is_found: found.divisor is not none,
  }
}

fn solve(text: Str, options: ClaimOptions) -> Answer {
  claim if succeeds {
    result.is_found == any k: Whole {
      always_divides(options.divisor.value(), parser.parse(text), options.range(), k.value)
    }
  }

  claim if succeeds {
    any report.constants(subject, divisor, _) returned words {
      words == result.text
        and subject.is_about(text, options.range())
        and divisor == options.divisor
    }
  }

  range = options.range()
  if options.is_classroom { fail Misuse.classroom_with_solve }
  subject = Subject.read(text, range)
  if not subject.formula.mentions(:k) { fail Misuse.missing_constant }
  solution = constant.solve(subject.formula, subject.range, options.divisor)
  prove if solution.constants() is some(found) {
    least = Whole { value: found.least.value() }
    always_divides(options.divisor.value(), subject.formula, range, least.value)
  }

  Answer {
    text: report.constants(subject, options.divisor, solution),
    is_found: solution.constants() is not none,
  }
}

fn read_without_constant(text: Str, range: Range) -> Subject {
  claim if succeeds { result.formula.ignores_k() }

  subject = Subject.read(text, range)
  if subject.formula.mentions(:k) { fail Misuse.unexpected_constant }
  subject
}

fn answer(command: Command) -> Answer {
  claim terminates
  claim if succeeds {
    result == match command {
      :check(formula, options) => check(formula.text(), options)
      :largest(formula, options) => find_largest(formula.text(), options)
      :solve(formula, options) => solve(formula.text(), options)
    }
  }

  match command {
    :check(formula, options) => check(formula.text(), options)
    :largest(formula, options) => find_largest(formula.text(), options)
    :solve(formula, options) => solve(formula.text(), options)
  }
}

table unsupported_message(reason: Unsupported) -> Str {
  :n_in_base_and_exponent => "only a whole number can be raised to a power that has n in it"
  :nonlinear_exponent     => "an exponent has to be a number, or linear in n, such as 2n + 1"
  :shrinking_exponent     => "an exponent that falls as n grows would become negative"
  :negative_exponent      => "an exponent is negative at the first n, which --from sets"
}

table misuse_message(misuse: Misuse) -> Str {
  :unexpected_constant  => "the formula has the unknown k, so use solve, or put a number in its place"
  :missing_constant     => "the formula has no k to solve for"
  :classroom_with_solve => "solve has no --classroom, so put a number in place of k and use check"
  :odd_and_even         => "--odd and --even can't be used together, since no n is both"
}

fn place_of(error: scan.ParseError) -> Text {
  if error.line == 1 { "column {error.column}" } else { "line {error.line}, column {error.column}" }
}

// Returns a reason that names the first option that the command doesn't have, if there is one. The
// library takes such an argument for a formula, since a formula may start with dashes too.
fn unknown_option(arguments: [Text]) -> Text? {
  command = try arguments.first_where(argument => argument is "check" | "largest" | "solve")
  option = try arguments.first_where(argument => is_option(argument) and lacks(command, argument))
  "{command} has no option {option.cut('=').0} (see --help)"
}

// Whether two dashes are followed by a word that no formula could have, unlike `--n^3+n` or `--𝑛ⁿ`.
fn is_option(argument: Str) -> Bool {
  plain_text = signs.plain_text(argument.strip_prefix("--") else return false)
  var input = scan.new(plain_text)
  word = input.eat_chars_while(unicode.is_letter)
  word.chars.any(letter => letter is not 'n' | 'k' | 'ⁿ')
}

fn lacks(command: Str, option: Str) -> Bool {
  {
    if command == "largest" {
      _ = cli.parse<RangeOptions>("divisible", [option])
    } else {
      _ = cli.parse<ClaimOptions>("divisible", [option])
    }
  } catch e {
    return e.reason is :unknown_option
  }

  false
}

// Returns the reason if an option's value was refused only for its length. The library says of that
// too that it isn't a whole number.
fn long_number(error: cli.Error, arguments: [Text]) -> Text? {
  if error.reason is not :invalid { return none }
  argument = try arguments.get(try error.position)
  value = argument.strip_prefix("{error.name}=") else argument
  if Integer.parse_decimal(value) is not none { return none }
  _ = try Integer.parse_decimal(value, system.no_limit)
  "{error.name} can have up to {big.max_decimal_digits.with_commas()} digits"
}

// The code that the runtime uses for lost output, which it reports only if main returns 0.
const lost_output: u8 = 101

fn refuse(message: Str) -> u8 { io.report(2, "divisible: {system.unquoted_line(message)}") }

fn main() -> u8 {
  // It prints the answer to the command that it was given, and nothing else.
  claim cli.read<Command> called
  claim every cli.read<Command>(_, _, _, _, _) returned command {
    if answer(command) returns found {
      verdict = if found.is_found { 0 } else { 1 }
      io.printed() == "{found.text}\n".bytes
        and result == if Stdout.flush returned :failed(_) { lost_output } else { verdict }
    } else {
      result == 2 and io.printed() == []
    }
  }

  // It exits with a verdict only if all of the answer has been written.
  claim if result <= 1 {
    after Console.print(_) returned _ { Stdout.flush returned :done }
  }

  arguments: List<Text> = Env.args().map(argument => "{argument}")
  command = cli.read<Command>("divisible") catch e {
    reason = unknown_option(arguments) else long_number(e, arguments)
    return if reason is some(words) { refuse(words) } else { cli.report(e) }
  }

  found = answer(command) catch e {
    if unknown_option(arguments) is some(reason) { return refuse(reason) }
    return match e {
      scan.ParseError(error) => refuse("{place_of(error)} of the formula: {error.message}")
      TooDeep(_) => refuse("the formula is nested too deeply")
      TooLarge(_) => refuse("an exponent is too large for its power to be worked out")
      Unsupported(reason) => refuse(unsupported_message(reason))
      NotLinear(_) => refuse("k can't be multiplied by itself, or be part of a power")
      Misuse(misuse) => refuse(misuse_message(misuse))
    }
  }

  Console.print(found.text)
  if Stdout.flush() is :failed(_) {
    return io.report(lost_output, "divisible: couldn't write the answer to standard output")
  }

  if found.is_found { 0 } else { 1 }
}

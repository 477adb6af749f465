// The commands and their options. The comments on them are the text of `--help`.
import big { Integer }
import cli
import ./divisibility { Divisor, Whole }
import ./range { Range }

// Settles whether a formula in n, such as "4^n + 15n - 1", is always divisible by a number.
// With --classroom, check and largest print the proof that a pupil would write.
// With --odd or --even, the question is about those n only.
pub type Command =
  // prove the claim, or find its smallest counterexample
  | check(formula: cli.AnyText, ClaimOptions)
  // find the largest number that divides every value
  | largest(formula: cli.AnyText, LargestOptions)
  // find each constant k that makes the claim true
  | solve(formula: cli.AnyText, ClaimOptions)

pub data ClaimOptions {
  divisor: Divisor,  // the number that should divide every value
  which_n: RangeOptions,
  is_classroom: Bool,  // print the proof that a pupil would write (not with solve)
}

pub data LargestOptions {
  which_n: RangeOptions,
  is_classroom: Bool,  // print the proof that a pupil would write
}

pub data RangeOptions {
  start: Integer = Integer.from_int(1),  // the first n in the range
  is_odd: Bool,                          // ask about odd n only
  is_even: Bool,                         // ask about even n only (from 2 by default)
}

Command is cli.Cli
ClaimOptions is cli.Cli { divisor as "--by DIVISOR", is_classroom as "--classroom" }
LargestOptions is cli.Cli { is_classroom as "--classroom" }
RangeOptions is cli.Cli { start as "--from N", is_odd as "--odd", is_even as "--even" }

pub type Misuse = unexpected_constant | missing_constant | classroom_with_solve | odd_and_even

pub fn RangeOptions.range(self) -> Range {
  claim fails == (@is_odd and @is_even)
  claim every n: Whole {
    if succeeds {
      is_left_out = if n.value % 2 == 0 { @is_odd } else { @is_even }
      result.has(n.value) == (n.value >= @start.value() and not is_left_out)
    }
  }

  if @is_odd and @is_even { fail Misuse.odd_and_even }
  Range(@start, if @is_odd { :odd } else if @is_even { :even } else { :either })
}

// Answers each command: reads its formula, settles the question, and has the result worded.
import ./command_line { ClaimOptions, Command, LargestOptions, Misuse }
import ./constant
import ./divisibility { Whole }
import ./induction { always_divides }
import ./largest
import ./parser
import ./proof_choice
import ./range { Range }
import ./report
import ./subject { Subject }

// `is_found` is false if the claim is refuted, or if what was asked for doesn't exist.
pub data Answer { text: Text, is_found: Bool }

pub fn answer(command: Command) -> Answer {
  claim terminates
  claim if succeeds {
    result == match command {
      :check(formula, options) => check(formula.text(), options)
      :largest(formula, options) => find_largest(formula.text(), options)
      :solve(formula, options) => solve(formula.text(), options)
    }
  }

  match command {
    :check(formula, options) => check(formula.text(), options)
    :largest(formula, options) => find_largest(formula.text(), options)
    :solve(formula, options) => solve(formula.text(), options)
  }
}

// Here and below, the claims tie the answer to the text, the range and the divisor that were asked
// for. The report's functions require the rest: that what they say is true of their subject.
fn check(text: Str, options: ClaimOptions) -> Answer {
  claim every k: Whole {
    if succeeds {
      result.is_found == always_divides(
        options.divisor.value(),
        parser.parse(text),
        options.which_n.range(),
        k.value,
      )
    }
  }

  claim if succeeds and result.is_found {
    any report.true_claim(subject, divisor, _, choice) returned words {
      words == result.text
        and subject.is_about(text, options.which_n.range())
        and divisor == options.divisor
        and any proof_choice.choose(_, _, _, wants_classroom) returned chosen {
          chosen == choice and wants_classroom == options.is_classroom
        }
    }
  }

  claim if succeeds and not result.is_found {
    any report.false_claim(subject, divisor, _) returned words {
      words == result.text
        and subject.is_about(text, options.which_n.range())
        and divisor == options.divisor
    }
  }

  subject = read_without_constant(text, options.which_n.range())
  match induction.decide(subject.formula, subject.range, options.divisor) {
    :always(induction) => {
      choice = proof_choice.choose(subject, options.divisor, induction, options.is_classroom)
      Answer {
        text: report.true_claim(subject, options.divisor, induction, choice),
        is_found: true,
      }
    }
    :refuted(example) => Answer {
      text: report.false_claim(subject, options.divisor, example),
      is_found: false,
    }
  }
}

fn find_largest(text: Str, options: LargestOptions) -> Answer {
  // Only 0 is a multiple of 0.
  claim every k: Whole {
    if succeeds {
      result.is_found != always_divides(0, parser.parse(text), options.which_n.range(), k.value)
    }
  }

  claim if succeeds and result.is_found {
    any report.largest_divisor(subject, _, _, choice) returned words {
      words == result.text
        and subject.is_about(text, options.which_n.range())
        and any proof_choice.choose(_, _, _, wants_classroom) returned chosen {
          chosen == choice and wants_classroom == options.is_classroom
        }
    }
  }

  claim if succeeds and not result.is_found {
    any report.no_largest(subject, _) returned words {
      words == result.text and subject.is_about(text, options.which_n.range())
    }
  }

  subject = read_without_constant(text, options.which_n.range())
  found = largest.find(subject.formula, subject.range)
  divisor = found.divisor
    else return Answer { text: report.no_largest(subject, found.induction), is_found: false }

  choice = proof_choice.choose(subject, divisor, found.induction, options.is_classroom)
  Answer { text: report.largest_divisor(subject, divisor, found.induction, choice), is_found: true }
}

fn solve(text: Str, options: ClaimOptions) -> Answer {
  claim if succeeds {
    result.is_found == any k: Whole {
      always_divides(options.divisor.value(), parser.parse(text), options.which_n.range(), k.value)
    }
  }

  claim if succeeds {
    any report.constants(subject, divisor, _) returned words {
      words == result.text
        and subject.is_about(text, options.which_n.range())
        and divisor == options.divisor
    }
  }

  range = options.which_n.range()
  if options.is_classroom { fail Misuse.classroom_with_solve }
  subject = Subject.read(text, range)
  if not subject.formula.mentions(:k) { fail Misuse.missing_constant }
  solution = constant.solve(subject.formula, subject.range, options.divisor)
  prove if solution.constants() is some(found) {
    least = Whole { value: found.least.value() }
    always_divides(options.divisor.value(), subject.formula, range, least.value)
  }

  Answer {
    text: report.constants(subject, options.divisor, solution),
    is_found: solution.constants() is not none,
  }
}

fn read_without_constant(text: Str, range: Range) -> Subject {
  claim if succeeds { result.formula.ignores_k() }

  subject = Subject.read(text, range)
  if subject.formula.mentions(:k) { fail Misuse.unexpected_constant }
  subject
}

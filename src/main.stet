// The `divisible` command. It reads the question from its arguments, and prints the answer.
must only panic explicitly

import cli
import io
import system { Stdout }
import ./answers { answer }
import ./command_line { Command }
import ./refusal

// The code that the runtime uses for lost output, which it reports only if main returns 0.
const lost_output: u8 = 101

fn main() -> u8 {
  // It prints the answer to the command that it was given, and nothing else.
  claim cli.read<Command> called
  claim every cli.read<Command>(_, _, _, _, _) returned command {
    if answer(command) returns found {
      verdict = if found.is_found { 0 } else { 1 }
      io.printed() == "{found.text}\n".bytes
        and result == if Stdout.flush returned :failed(_) { lost_output } else { verdict }
    } else {
      result == 2 and io.printed() == []
    }
  }

  // It exits with a verdict only if all of the answer has been written.
  claim if result <= 1 {
    after Console.print(_) returned _ { Stdout.flush returned :done }
  }

  found = refusal.unless_refused(() => answer(cli.read<Command>("divisible"))) catch refused {
    return refused.exit_code
  }

  Console.print(found.text)
  if Stdout.flush() is :failed(_) {
    return io.report(lost_output, "divisible: couldn't write the answer to standard output")
  }

  if found.is_found { 0 } else { 1 }
}

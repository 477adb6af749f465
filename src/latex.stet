// All that a backslash does in a formula. Two LaTeX commands are read, and a mistake at any
// backslash quotes its command.
import scan { Scanner }

const times_commands = [`\cdot`, `\times`]

// Any letter can be part of a command's name, but those that are read have only small ones.
const name_letters = ascii_set_where(c => c.is_letter())
const small_letters = ascii_set_where(c => c is 'a'..='z')

// Reads a command that stands for `*`, if one comes next. Any letters after it are left.
pub fn eat_times(edit input: Scanner) -> Bool {
  claim input.remaining() <= old input.remaining()

  for command in times_commands {
    if input.eat_token(command) { return true }
  }

  false
}

// Skips a backslash and its small letters, which an unknown character may have cut off from the
// rest of a `\cdot` or `\times`. That character is then blamed, so `\bigé` is refused at the `é`.
// A capital stops this short, so `\Bigé` is refused at its backslash, for the command `\Big`.
pub fn skip_split_command(edit input: Scanner) {
  if input.eat_token(`\`) { input.skip_while(small_letters) }
}

// The reason for a mistake, given what was typed from its place on. It's the usual one, unless that
// starts with a backslash.
pub fn reason_at(typed: Str, usual_reason: Str) -> Text {
  command = leading_command(typed) else return usual_reason
  only = "only {times_commands.join(" and ")} are read"
  if times_commands.has(command) {
    "{usual_reason} before '{command}' ({only}, each as a *)"
  } else {
    "a formula can't have '{command}', since {only}"
  }
}

// If the text starts with a backslash, returns it with the letters or else the character after it.
fn leading_command(text: Str) -> Str? {
  var input = scan.new(text)
  if not input.eat(`\`) { return none }
  if input.eat_while(name_letters).is_empty() { _ = input.next() }
  input.text_since(0)
}

// The rules for the names of employees and runs, and for notes, which share most of them.
//
// An `argument` is in the form that `system.decode_file_name` gives, which escapes any bytes that
// aren't UTF-8, and a few characters.
import system
import unicode
import ./refusals { refuse }

// An employee's name is the same however its words were spaced, in a posting or in an argument.
pub fn employee(words: [Str]) -> Text { words.join(" ") }

// Why a posting can't have these words as its employee, if it can't.
pub fn problem_with_employee(words: [Str]) -> Text? {
  if words.has("#") {
    return "an employee's name can't have # as a word, so put a comment on its own line"
  }

  if words.any(word => word.has(0)) { return "an employee's name can't have a NUL" }
  none
}

// The name that --rename means, given the employee of each of the book's repairs, by its number. If
// it's none of those, the book will refuse it.
pub fn old_name(argument: Str, last_number: Int, employee_of: fn(Int) -> Str) -> Text {
  name = employee(words_in(argument))
  for number in 1..=last_number {
    if employee_of(number) == name { return name }
  }

  for number in 1..=last_number {
    if argument_for(employee_of(number)) == name { return employee_of(number) }
  }

  // This has to come after the search. A posting's employee can be a lone no-break space, or end in
  // a line break such as U+2028, and those names have to be corrected too.
  refuse_unless_one_line(name, "a name")
  name
}

pub fn new_name(argument: Str) -> Text {
  refuse_unless_one_line(argument, "a name")
  text = decode(argument, "--to")
  refuse_if_invisible(text, "--to")
  employee(words_in(text))
}

pub fn note(argument: Str) -> Text {
  refuse_unless_one_line(argument, "the note")
  text = decode(argument, "--note")
  refuse_if_invisible(text, "--note")
  text
}

// A run's name isn't decoded, since books have it in the form of an argument.
pub fn run_name(argument: Str) -> Text {
  if argument.is_empty() or argument.chars.any(char => char.is_space()) {
    refuse("a run's name has to be one word, and '{argument}' isn't")
  }

  argument
}

// This is only asked of a new run, since older books have runs whose names would fail it.
pub fn refuse_unreadable_run(name: Str) { refuse_if_invisible(decode(name, "--run"), "--run") }

pub fn is_line_break(char: Char) -> Bool {
  char is '\n' | '\r' | '\u{b}' | '\u{c}' | '\u{85}' | '\u{2028}' | '\u{2029}'
}

// `words()` would also split at some line breaks, and then two lines could pass for one name.
fn words_in(argument: Str) -> List<Str> {
  argument.split_in(ascii_set(" \t")).filter(word => not word.is_empty())
}

// No argument can hold a NUL, so one in an older book is typed as --list shows it.
fn argument_for(name: Str) -> Text { system.decode_file_name(name.replace("\u{0}", "\u{fffd}")) }

// The text that was typed.
fn decode(argument: Str, option: Str) -> Text {
  system.raw_name_bytes(argument).into_text() else refuse("the value of {option} isn't UTF-8")
}

fn refuse_unless_one_line(text: Str, what: Str) {
  if unicode.trim(text).is_empty() or text.chars.any(is_line_break) {
    refuse("{what} has to be one line, and not blank")
  }
}

fn refuse_if_invisible(text: Str, option: Str) {
  if text.chars.all(is_invisible) { refuse("the value of {option} has nothing visible") }
}

fn is_invisible(char: Char) -> Bool {
  char.is_space()
    or unicode.category(char) is :control
    or char is '\u{200b}'..='\u{200f}' | '\u{2060}' | '\u{feff}'
}

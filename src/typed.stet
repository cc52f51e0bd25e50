// Reads the names and notes that a clerk types as arguments. These arrive in the form that
// `system.decode_file_name` gives, which escapes any bytes that aren't UTF-8, and a few characters.
import system
import unicode
import ./book { Book, refuse }
import ./scenario { is_line_break }

// The employee whom --rename means. Any name in the book will do, however odd it is.
pub fn old_name(kept: Book, argument: Str) -> Text {
  name = single_spaced(argument)
  found = kept.find_employee(employee => employee == name)
    else kept.find_employee(employee => argument_for(employee) == name)
  if found is some(employee) { return employee }
  refuse_unless_one_line(name, "a name")
  name
}

// No argument can hold a NUL, so one in an older book is typed as --list shows it.
fn argument_for(employee: Str) -> Text {
  system.decode_file_name(employee.replace("\u{0}", "\u{fffd}"))
}

pub fn new_name(argument: Str) -> Text {
  refuse_unless_one_line(argument, "a name")
  single_spaced(argument)
}

pub fn note(argument: Str) -> Text {
  refuse_unless_one_line(argument, "the note")
  argument
}

// Spaces are read as in a scenario, so that a name matches however a posting would have it.
fn single_spaced(name: Str) -> Text {
  name.split_in(ascii_set(" \t")).filter(word => not word.is_empty()).join(" ")
}

fn refuse_unless_one_line(text: Str, what: Str) {
  if unicode.trim(text).is_empty() or text.chars.any(is_line_break) {
    refuse("{what} has to be one line, and not blank")
  }
}

// Reads the names and notes that a clerk types as arguments. These arrive in the form that
// `system.decode_file_name` gives, which escapes any bytes that aren't UTF-8, and a few characters.
import system
import unicode
import ./book { Book }
import ./refusals { refuse }
import ./scenario { is_line_break }

// The employee whom --rename means. Any name in the book will do, however odd it is.
pub fn old_name(kept: Book, argument: Str) -> Text {
  name = single_spaced(argument)
  found = kept.find_employee(employee => employee == name)
    else kept.find_employee(employee => argument_for(employee) == name)
  if found is some(employee) { return employee }
  refuse_unless_one_line(name, "a name")
  name
}

// No argument can hold a NUL, so one in an older book is typed as --list shows it.
fn argument_for(employee: Str) -> Text {
  system.decode_file_name(employee.replace("\u{0}", "\u{fffd}"))
}

pub fn new_name(argument: Str) -> Text {
  refuse_unless_one_line(argument, "a name")
  single_spaced(readable(argument, "--to"))
}

pub fn note(argument: Str) -> Text {
  refuse_unless_one_line(argument, "the note")
  readable(argument, "--note")
}

// The text that was typed, which has to be UTF-8 and have something to see.
pub fn readable(argument: Str, option: Str) -> Text {
  text =
    system.raw_name_bytes(argument).into_text() else refuse("the value of {option} isn't UTF-8")
  if text.chars.all(is_invisible) { refuse("the value of {option} has nothing visible") }
  text
}

fn is_invisible(char: Char) -> Bool {
  char.is_space()
    or unicode.category(char) is :control
    or char is '\u{200b}'..='\u{200f}' | '\u{2060}' | '\u{feff}'
}

// Spaces are read as in a scenario, so that a name matches however a posting would have it.
fn single_spaced(name: Str) -> Text {
  name.split_in(ascii_set(" \t")).filter(word => not word.is_empty()).join(" ")
}

fn refuse_unless_one_line(text: Str, what: Str) {
  if unicode.trim(text).is_empty() or text.chars.any(is_line_break) {
    refuse("{what} has to be one line, and not blank")
  }
}

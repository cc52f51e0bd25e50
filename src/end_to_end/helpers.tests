// Helpers for the tests in this folder, which run the real main on a simulated machine.
import system
import server/scenarios { CommandResult, read_file_bytes, run_command }
import ./samples { january }

const book_outputs = embed "../../test/book/"

// Runs a command with `--book book` before its arguments.
pub fn on_book(arguments: Str, input: [u8] = []) -> CommandResult {
  run_command("--book book {arguments}", input)
}

// A command that prints what's in test/book/NAME.out.
pub fn printing(name: Str, exit_code: Int) -> CommandResult {
  (_, output) = book_outputs.first_where(file => file.0 == "{name}.out") else panic("no such file")
  CommandResult { exit_code, stdout: output.utf8_lossy() }
}

// The command exits with 2 and gives this reason, and the file `book` stays as it was.
pub fn expect_refusal(arguments: Str, reason: Str, input: [u8] = january) {
  before = read_file_bytes("book")
  run = run_command(arguments, input)
  expect run.exit_code == 2 and run.stdout == ""
  expect run.stderr.contains(reason) and run.stderr.lines().size == 1
  expect read_file_bytes("book") == before
}

// The same, for a command that's written as for `on_book`.
pub fn expect_book_refusal(arguments: Str, reason: Str, input: [u8] = january) {
  expect_refusal("--book book {arguments}", reason, input)
}

// What main is given for an argument that's typed in Latin-1.
pub fn in_latin1(text: Str) -> Text {
  system.decode_file_name(text.char_list().map(char => u8(Int(char))))
}

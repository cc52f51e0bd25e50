// Turns the arguments into one command. All that's refused here is refused before any file is read.
//
// forced-commit [--seed N] [--trace] [FILE] [--book FILE --run NAME]
// forced-commit --book FILE --list
// forced-commit --book FILE --clear NUMBERS --note TEXT
// forced-commit --book FILE --history
// forced-commit --book FILE --rename OLD --to NEW
import cli
import system
import ./names
import ./ranges { Range }
import ./refusals { refuse }

// Simulates a payroll run over a tree of systems, and lists the postings that need repair.
pub data Options {
  file: cli.FileOrDash?,  // the scenario, or else it's read from standard input
  seed: Int?,             // chooses the random faults (1 by default)
  trace: Bool,            // also print every message
  book: cli.File?,        // the repair book
  run: Text?,             // play the scenario, and enter its repairs in the book
  list: Bool,             // show the book's open repairs
  clear: Text?,           // clear these repairs, such as 1,4-6
  note: Text?,            // why they're cleared
  history: Bool,          // show the book's cleared repairs
  rename: Text?,          // correct this employee's name in the book
  to: Text?,              // the right name
}

Options is cli.Cli {
  file as "FILE",
  run as "--run NAME",
  clear as "--clear NUMBERS",
  note as "--note TEXT",
  rename as "--rename OLD",
  to as "--to NEW"
}

pub type Command =
  | play(PlayOptions, Entry?)
  | list(book: Path)
  | clear(book: Path, List<Range>, note: Text)
  | history(book: Path)
  | rename(book: Path, old_argument: Text, new_name: Text)

// With no file, the scenario is read from standard input.
pub data PlayOptions { file: Path?, seed: Int, is_traced: Bool }

// Where a play's repairs are entered.
pub data Entry { book: Path, run: Text }

pub fn read_options() -> Options {
  options = cli.read<Options>("forced-commit")
  if options.book is none { return options }

  // Otherwise the last would win, and a clerk might think that both had been carried out.
  _ = cli.read<Options>("forced-commit", reject_repeats: true)
  if repeated_flag() is some(flag) {
    fail cli.invalid("forced-commit", "{system.unquoted_line(flag)} was given twice")
  }

  options
}

// `reject_repeats` only covers the options that have values. A value can't pass for a flag here,
// since one that looks like a flag has to be joined to its option.
fn repeated_flag() -> Text? {
  var flags = Set<Text>()
  for argument in Env.args() {
    if argument == "--" { break }
    if flags.has(argument) { return copy Str(argument) }
    if argument.starts_with("--") { flags.add(argument) }
  }

  none
}

// Each option's value is checked first, in this order, and then whether the options go together.
pub fn Options.command(self) -> Command {
  run = @run.map(name => names.run_name(name))
  clear = @clear_values()
  rename = @rename_values()
  @refuse_wrong_mix()

  playing = PlayOptions { file: @file?.path(), seed: @seed else 1, is_traced: @trace }
  book = @book?.path() else return :play(playing, none)
  if run is some(name) { return :play(playing, Entry { book, run: name }) }
  if clear is some((chosen, note)) { return :clear(book, chosen, note) }
  if rename is some((old_argument, new_name)) { return :rename(book, old_argument, new_name) }
  if @list { :list(book) } else { :history(book) }
}

fn Options.clear_values(self) -> (List<Range>, Text)? {
  if @clear is none and @note is not none { refuse("--note needs --clear") }
  numbers = try @clear
  note = names.note(@note else refuse("--clear needs --note"))
  (ranges.parse(numbers), note)
}

// The old name isn't checked yet, since it can be any name that's in the book.
fn Options.rename_values(self) -> (Text, Text)? {
  if @rename is none and @to is not none { refuse("--to needs --rename") }
  old_argument = try @rename
  (old_argument, names.new_name(@to else refuse("--rename needs --to")))
}

fn Options.refuse_wrong_mix(self) {
  asked = [@run is not none, @list, @clear is not none, @history, @rename is not none]
  book_commands = asked.count(is_asked => is_asked)
  if @book is none {
    if book_commands > 0 {
      refuse("--run, --list, --clear, --history and --rename need --book")
    }
  } else if book_commands != 1 {
    refuse("--book needs exactly one of --run, --list, --clear, --history and --rename")
  } else if @run is none and (@file is not none or @seed is not none or @trace) {
    refuse("only --run takes a scenario, --seed or --trace")
  }
}

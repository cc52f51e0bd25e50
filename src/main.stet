// forced-commit [--seed N] [--trace] [FILE] [--book FILE --run NAME]
// forced-commit --book FILE --list
// forced-commit --book FILE --clear NUMBERS --note TEXT
// forced-commit --book FILE --history
// forced-commit --book FILE --rename OLD --to NEW
//
// Plays a scenario, and prints what happened and which postings need repair. A book keeps those
// repairs from one command to the next.
import cli
import io
import printf
import system
import ./book { Book }
import ./book_file { NotSaved }
import ./book_view
import ./cluster { Cluster, is_cleared }
import ./names
import ./payroll { SystemId, root }
import ./plays { Play }
import ./ranges { Range }
import ./refusals { Refusal, refuse }
import ./repairs { ended_wrongly }
import ./scenario { Scenario }
import ./simulation

// Simulates a payroll run over a tree of systems, and lists the postings that need repair.
data Options {
  file: cli.FileOrDash?,  // the scenario, or else it's read from standard input
  seed: Int?,             // chooses the random faults (1 by default)
  trace: Bool,            // also print every message
  book: cli.File?,        // the repair book
  run: Text?,             // play the scenario, and enter its repairs in the book
  list: Bool,             // show the book's open repairs
  clear: Text?,           // clear these repairs, such as 1,4-6
  note: Text?,            // why they're cleared
  history: Bool,          // show the book's cleared repairs
  rename: Text?,          // correct this employee's name in the book
  to: Text?,              // the right name
}

Options is cli.Cli {
  file as "FILE",
  run as "--run NAME",
  clear as "--clear NUMBERS",
  note as "--note TEXT",
  rename as "--rename OLD",
  to as "--to NEW"
}

type BookCommand =
  | run(name: Text)
  | list
  | clear(List<Range>, note: Text)
  | history
  | rename(old_name: Text, new_name: Text)

table Exit    | code: u8 {
  clean       | 0
  has_report  | 1
  bad_input   | 2
  unsettled   | 3
  lost_output | 101
  not_saved   | 101
}

// Some system ended against the outcome, and no operator has cleared it.
spec fn needs_repair(cluster: Cluster) -> Bool {
  any id: SystemId { ended_wrongly(cluster, id) and not is_cleared(cluster, id) }
}

spec fn is_right_code(cluster: Cluster, code: u8) -> Bool {
  code == if not cluster.is_settled() { 3 } else if needs_repair(cluster) { 1 } else { 0 }
}

fn exit_for(cluster: Cluster) -> Exit {
  claim is_right_code(cluster, result.code)

  prove every id: SystemId {
    if cluster.is_settled() {
      repairs.is_listed(cluster, id) == (ended_wrongly(cluster, id) and not is_cleared(cluster, id))
    }
  } by {
    repairs.lists_what_needs_repair(cluster, id)
  }

  if not cluster.is_settled() { return :unsettled }
  if cluster.open_reports().is_empty() { :clean } else { :has_report }
}

fn exit_for_list(kept: Book) -> Exit {
  spec has_unsettled = any name: Text { kept.runs.get(name) == false }
  spec has_open = any number: Int { book.is_open(kept, number) }
  claim result.code == if has_unsettled { 3 } else if has_open { 1 } else { 0 }

  if kept.runs.values().has(false) { return :unsettled }
  if kept.open_numbers().is_empty() { :clean } else { :has_report }
}

// Fails if any of it couldn't be written.
fn print(lines: [Text]) {
  claim if succeeds {
    io.printed() == lines.flat_map(line => "{printf.replace_control_chars(line)}\n".bytes)
  }

  io.with_stdout(add => for line in lines { add("{printf.replace_control_chars(line)}\n") })
}

fn finish(lines: [Text], exit: Exit) -> u8 {
  print(lines) catch e {
    return io.report(Exit.lost_output.code, "forced-commit: the list is incomplete: {e}")
  }

  exit.code
}

fn read_options() -> Options {
  options = cli.read<Options>("forced-commit")
  if options.book is none { return options }

  // Otherwise the last would win, and a clerk might think that both had been carried out.
  _ = cli.read<Options>("forced-commit", reject_repeats: true)
  if repeated_flag() is some(flag) {
    fail cli.invalid("forced-commit", "{system.unquoted_line(flag)} was given twice")
  }

  options
}

// `reject_repeats` only covers the options that have values. A value can't pass for a flag here,
// since one that looks like a flag has to be joined to its option.
fn repeated_flag() -> Text? {
  var flags = Set<Text>()
  for argument in Env.args() {
    if argument == "--" { break }
    if flags.has(argument) { return copy Str(argument) }
    if argument.starts_with("--") { flags.add(argument) }
  }

  none
}

fn book_commands(options: Options) -> List<BookCommand> {
  var commands = List<BookCommand>()
  if options.run is some(name) { commands.push(:run(names.run_name(name))) }
  if options.list { commands.push(:list) }
  if options.history { commands.push(:history) }
  if options.clear is some(numbers) {
    note = names.note(options.note else refuse("--clear needs --note"))
    commands.push(:clear(ranges.parse(numbers), note))
  } else if options.note is not none {
    refuse("--note needs --clear")
  }

  if options.rename is some(old_name) {
    new_name = options.to else refuse("--rename needs --to")
    commands.push(:rename(old_name, names.new_name(new_name)))
  } else if options.to is not none {
    refuse("--to needs --rename")
  }

  commands
}

fn read_scenario(options: Options) -> Scenario {
  input = io.reader_or_stdin(options.file?.path()).read_all() catch e { refuse("{e}") }
  text = input.utf8() else refuse("the scenario isn't UTF-8")
  scenario.parse(text)
}

fn carry_out(options: Options) -> u8 {
  commands = book_commands(options)
  seed = options.seed else 1
  path = options.book?.path() else {
    if not commands.is_empty() {
      refuse("--run, --list, --clear, --history and --rename need --book")
    }

    parsed = read_scenario(options)
    if parsed.bad_name is some(refusal) { fail refusal }
    played = simulation.play(parsed, seed, options.trace)
    return finish(played.transcript, exit_for(played.cluster))
  }

  [command] = commands else {
    refuse("--book needs exactly one of --run, --list, --clear, --history and --rename")
  }

  is_for_scenario = options.file is not none or options.seed is not none or options.trace
  if is_for_scenario and command is not :run(_) {
    refuse("only --run takes a scenario, --seed or --trace")
  }

  match command {
    :run(name) => {
      parsed = read_scenario(options)
      played = simulation.play(parsed, seed, options.trace)
      run = repairs.for_book(played.cluster, name, Play(parsed, seed))
      (saved, _) = book_file.update(path, may_create: true, (edit latest) => {
        // Older builds took these names, so they mustn't stop a replay.
        if not latest.runs.has(name) {
          names.refuse_unreadable_run(name)
          if parsed.bad_name is some(refusal) { fail refusal }
        }

        latest.enter(run)
      })

      finish(book_view.with_ending(played.transcript, saved), exit_for(played.cluster))
    }
    :list => {
      kept = book_file.read(path)
      finish(book_view.with_ending(book_view.list(kept), kept), exit_for_list(kept))
    }
    :clear(chosen, note) => {
      (saved, _) =
        book_file.update(path, may_create: false, (edit latest) => latest.clear(chosen, note))
      finish(book_view.with_ending([], saved), :clean)
    }
    :history => {
      kept = book_file.read(path)
      finish(book_view.with_ending(book_view.history(kept), kept), :clean)
    }
    :rename(old_name, new_name) => {
      (saved, renamed) = book_file.update(path, may_create: false, (edit latest) => {
        latest.rename(names.old_name(old_name, latest.employees()), new_name)
      })

      finish(book_view.with_ending(["Repairs renamed: {renamed}."], saved), :clean)
    }
  }
}

fn main() -> u8 {
  claim after scenario.parse returned parsed {
    simulation.play(scenario: parsed) called or parsed.bad_name is not none
  }

  claim every simulation.play returned played {
    if book_file.update never failed {
      if print returned _ { is_right_code(played.cluster, result) } else { result == 101 }
    }
  }

  claim after simulation.play returned played {
    print(played.transcript) called
      or book_file.update failed
      or book_view.with_ending(played.transcript, _) called
  }

  claim after book_view.with_ending returned lines { print(lines) called }
  claim every read_options returned options {
    if options.book is none {
      book_file.update never called and book_view.with_ending never called
    }
  }

  claim print.calls.size <= 1
  claim never uses Console.print except [print, cli.read, cli.report]
  claim never uses Stdout except [print, cli.read, cli.report]

  // Whatever is saved follows from the book that was read in the same turn, and nothing is printed
  // unless it was saved.
  claim never uses files except [files.read, book_file.update]
  claim book_file.update.calls.size <= 1
  claim before book_file.encode(now) {
    last book_file.book_in returned was and book.is_later(was, now)
  }

  claim if book_file.update failed { print never called and (result == 2 or result == 101) }
  claim before Book.enter(_, run) { last repairs.for_book returned reported and run == reported }
  claim before repairs.for_book(cluster, _) {
    last simulation.play returned played and identical(cluster, played.cluster)
  }

  // The book is told of the very scenario and seed that were played.
  claim simulation.play.calls.size <= 1
  claim before Play.new(parsed, seed) { simulation.play(parsed, seed, _) returned _ }
  claim before repairs.for_book(_, _, play) { last Play.new returned made and play == made }

  options = read_options() catch e { return cli.report(e) }
  carry_out(options) catch e {
    match e {
      Refusal { reason } => {
        io.report(Exit.bad_input.code, "forced-commit: {system.unquoted_line(reason)}")
      }
      NotSaved { cause } => {
        io.report(Exit.not_saved.code, "forced-commit: the book couldn't be saved: {cause}")
      }
    }
  }
}

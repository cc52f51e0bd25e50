// Plays a scenario, and prints what happened and which postings need repair. A book keeps those
// repairs from one command to the next.
import cli
import io
import printf
import system
import ./book { Book }
import ./book_file { NotSaved }
import ./book_view
import ./cluster { Cluster, is_cleared }
import ./command_line { Command, Entry, PlayOptions, read_options }
import ./names
import ./payroll { SystemId, root }
import ./plays { Play }
import ./ranges { Range }
import ./refusals { Refusal, refuse }
import ./repair_list { ended_wrongly, is_listed }
import ./repairs { Run }
import ./scenario { Scenario }
import ./simulation

table Exit    | code: u8 {
  clean       | 0
  has_report  | 1
  bad_input   | 2
  unsettled   | 3
  lost_output | 101
  not_saved   | 101
}

// Some system ended against the outcome, and no operator has cleared it.
spec fn needs_repair(cluster: Cluster) -> Bool {
  any id: SystemId { ended_wrongly(cluster, id) and not is_cleared(cluster, id) }
}

spec fn is_right_code(cluster: Cluster, code: u8) -> Bool {
  code == if not cluster.is_settled() { 3 } else if needs_repair(cluster) { 1 } else { 0 }
}

fn exit_for(cluster: Cluster) -> Exit {
  claim is_right_code(cluster, result.code)

  prove every id: SystemId {
    if cluster.is_settled() {
      is_listed(cluster, id) == (ended_wrongly(cluster, id) and not is_cleared(cluster, id))
    }
  } by {
    repair_list.lists_what_needs_repair(cluster, id)
  }

  if not cluster.is_settled() { return :unsettled }
  if cluster.open_reports().is_empty() { :clean } else { :has_report }
}

fn exit_for_list(kept: Book) -> Exit {
  spec has_unsettled = any name: Text { book.is_unsettled(kept, name) }
  spec has_open = any number: Int { book.is_open(kept, number) }
  claim result.code == if has_unsettled { 3 } else if has_open { 1 } else { 0 }

  if not kept.unsettled_runs().is_empty() { return :unsettled }
  if kept.open_numbers().is_empty() { :clean } else { :has_report }
}

// Fails if any of it couldn't be written.
fn print(lines: [Text]) {
  claim if succeeds {
    io.printed() == lines.flat_map(line => "{printf.replace_control_chars(line)}\n".bytes)
  }

  io.with_stdout(add => for line in lines { add("{printf.replace_control_chars(line)}\n") })
}

fn finish(lines: [Text], exit: Exit) -> u8 {
  print(lines) catch e {
    return io.report(Exit.lost_output.code, "forced-commit: the list is incomplete: {e}")
  }

  exit.code
}

fn finish_with_ending(take lines: List<Text>, kept: Book, exit: Exit) -> u8 {
  finish(book_view.with_ending(lines, kept), exit)
}

fn read_scenario(file: Path?) -> Scenario {
  input = io.reader_or_stdin(file).read_all() catch e { refuse("{e}") }
  text = input.utf8() else refuse("the scenario isn't UTF-8")
  scenario.parse(text)
}

// Every play has to pass this, apart from a replay of a run that's in the book. Older builds took
// these names, and the runs that they entered can still be finished.
fn refuse_bad_names(run_name: Str?, bad_employee: Refusal?) {
  if run_name is some(name) { names.refuse_unreadable_run(name) }
  if bad_employee is some(refusal) { fail refusal }
}

fn play_scenario(options: PlayOptions, entry: Entry?) -> u8 {
  parsed = read_scenario(options.file)
  if entry is none { refuse_bad_names(none, parsed.bad_name) }
  played = simulation.play(parsed, options.seed, options.is_traced)
  target = entry else return finish(played.transcript, exit_for(played.cluster))
  run = repairs.for_book(played.cluster, target.run, Play(parsed, options.seed))
  saved = enter_run(target.book, run, parsed.bad_name)
  finish_with_ending(played.transcript, saved, exit_for(played.cluster))
}

// A book that can't be read is refused first. Then a new run may be refused for its names, or a
// replay for what it changes.
fn enter_run(path: Path, run: Run, bad_employee: Refusal?) -> Book {
  (saved, _) = book_file.update(path, may_create: true, (edit latest) => {
    if latest.state_of(run.name) is :not_entered { refuse_bad_names(run.name, bad_employee) }
    latest.enter(run)
  })

  saved
}

fn show_list(path: Path) -> u8 {
  kept = book_file.read(path)
  finish_with_ending(book_view.list(kept), kept, exit_for_list(kept))
}

fn clear_repairs(path: Path, chosen: [Range], note: Str) -> u8 {
  (saved, _) =
    book_file.update(path, may_create: false, (edit latest) => latest.clear(chosen, note))
  finish_with_ending([], saved, :clean)
}

fn show_history(path: Path) -> u8 {
  kept = book_file.read(path)
  finish_with_ending(book_view.history(kept), kept, :clean)
}

fn rename_employee(path: Path, old_argument: Str, new_name: Str) -> u8 {
  (saved, renamed) = book_file.update(path, may_create: false, (edit latest) => {
    old_name = names.old_name(old_argument, latest.repairs.size, number => latest.employee(number))
    latest.rename(old_name, new_name)
  })

  finish_with_ending(["Repairs renamed: {renamed}."], saved, :clean)
}

fn carry_out(command: Command) -> u8 {
  match command {
    :play(options, entry) => play_scenario(options, entry)
    :list(path) => show_list(path)
    :clear(path, chosen, note) => clear_repairs(path, chosen, note)
    :history(path) => show_history(path)
    :rename(path, old_argument, new_name) => rename_employee(path, old_argument, new_name)
  }
}

fn main() -> u8 {
  claim after scenario.parse returned parsed {
    simulation.play(scenario: parsed) called or parsed.bad_name is not none
  }

  claim every simulation.play returned played {
    if book_file.update never failed {
      if print returned _ { is_right_code(played.cluster, result) } else { result == 101 }
    }
  }

  claim after simulation.play returned played {
    print(played.transcript) called
      or book_file.update failed
      or book_view.with_ending(played.transcript, _) called
  }

  claim after book_view.with_ending returned lines { print(lines) called }
  claim every read_options returned options {
    if options.book is none {
      book_file.update never called and book_view.with_ending never called
    }
  }

  claim print.calls.size <= 1
  claim never uses Console.print except [print, cli.read, cli.report]
  claim never uses Stdout except [print, cli.read, cli.report]

  // Whatever is saved follows from the book that was read in the same turn, and nothing is printed
  // unless it was saved.
  claim never uses files except [files.read, book_file.update]
  claim book_file.update.calls.size <= 1
  claim before book_file.encode(now) {
    last book_file.book_in returned was and book.is_later(was, now)
  }

  claim if book_file.update failed { print never called and (result == 2 or result == 101) }
  claim before Book.enter(_, run) { last repairs.for_book returned reported and run == reported }
  claim before repairs.for_book(cluster, _) {
    last simulation.play returned played and identical(cluster, played.cluster)
  }

  // The book is told of the very scenario and seed that were played.
  claim simulation.play.calls.size <= 1
  claim before Play.new(parsed, seed) { simulation.play(parsed, seed, _) returned _ }
  claim before repairs.for_book(_, _, play) { last Play.new returned made and play == made }

  options = read_options() catch e { return cli.report(e) }
  carry_out(options.command()) catch e {
    match e {
      Refusal { reason } => {
        io.report(Exit.bad_input.code, "forced-commit: {system.unquoted_line(reason)}")
      }
      NotSaved { cause } => {
        io.report(Exit.not_saved.code, "forced-commit: the book couldn't be saved: {cause}")
      }
    }
  }
}

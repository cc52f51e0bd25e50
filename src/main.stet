// forced-commit [--seed N] [--trace] [FILE]
//
// Plays a scenario, and prints what happened and which postings need repair.
import cli
import io
import printf
import system
import ./cluster { Cluster, is_cleared }
import ./payroll { SystemId, root }
import ./repairs { ended_wrongly }
import ./scenario
import ./simulation

// Simulates a payroll run over a tree of systems, and lists the postings that need repair.
data Options {
  file: cli.FileOrDash?,  // the scenario, or else it's read from standard input
  seed: Int = 1,          // chooses the random faults
  trace: Bool,            // also print every message
}

Options is cli.Cli { file as "FILE" }

table Exit    | code: u8 {
  clean       | 0
  has_report  | 1
  bad_input   | 2
  unsettled   | 3
  lost_output | 101
}

// Some system ended against the outcome, and no operator has cleared it.
spec fn needs_repair(cluster: Cluster) -> Bool {
  any id: SystemId { ended_wrongly(cluster, id) and not is_cleared(cluster, id) }
}

spec fn is_right_code(cluster: Cluster, code: u8) -> Bool {
  code == if not cluster.is_settled() { 3 } else if needs_repair(cluster) { 1 } else { 0 }
}

fn exit_for(cluster: Cluster) -> Exit {
  claim is_right_code(cluster, result.code)

  prove every id: SystemId {
    if cluster.is_settled() {
      repairs.is_listed(cluster, id) == (ended_wrongly(cluster, id) and not is_cleared(cluster, id))
    }
  } by {
    repairs.lists_what_needs_repair(cluster, id)
  }

  if not cluster.is_settled() { return :unsettled }
  if cluster.open_reports().is_empty() { :clean } else { :has_report }
}

fn refuse(message: Str) -> u8 {
  io.report(Exit.bad_input.code, "forced-commit: {system.unquoted_line(message)}")
}

// Fails if any of it couldn't be written.
fn print(lines: [Text]) {
  claim if succeeds {
    io.printed() == lines.flat_map(line => "{printf.replace_control_chars(line)}\n".bytes)
  }

  io.with_stdout(add => for line in lines { add("{printf.replace_control_chars(line)}\n") })
}

fn main() -> u8 {
  claim after scenario.parse returned parsed { simulation.play(scenario: parsed) called }
  claim every simulation.play returned played {
    if print returned _ { is_right_code(played.cluster, result) } else { result == 101 }
  }

  claim after simulation.play returned played { print(played.transcript) called }
  claim print.calls.size <= 1
  claim never uses Console.print except [print, cli.read, cli.report]
  claim never uses Stdout except [print, cli.read, cli.report]

  options = cli.read<Options>("forced-commit") catch e { return cli.report(e) }
  input = io.reader_or_stdin(options.file?.path()).read_all() catch e { return refuse("{e}") }
  text = input.utf8() else return refuse("the scenario isn't UTF-8")
  parsed = scenario.parse(text) catch e { return refuse("line {e.line_number}: {e.problem}") }
  played = simulation.play(parsed, options.seed, options.trace)
  print(played.transcript) catch e {
    return io.report(Exit.lost_output.code, "forced-commit: the list is incomplete: {e}")
  }

  exit_for(played.cluster).code
}

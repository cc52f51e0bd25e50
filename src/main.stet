// forced-commit [--seed N] [--trace] [FILE]
//
// Plays a scenario, and prints what happened and which postings need repair.
import cli
import io
import printf
import system
import ./cluster { Cluster }
import ./scenario
import ./simulation

// Simulates a payroll run over a tree of systems, and lists the postings that need repair.
data Options {
  file: cli.FileOrDash?,  // the scenario, or else it's read from standard input
  seed: Int = 1,          // chooses the random faults
  trace: Bool,            // also print every message
}

Options is cli.Cli { file as "FILE" }

table Exit   | code: u8 {
  clean      | 0
  has_report | 1
  bad_input  | 2
  unsettled  | 3
}

fn exit_for(cluster: Cluster) -> Exit {
  if not cluster.is_settled() { return :unsettled }
  if cluster.open_reports().is_empty() { :clean } else { :has_report }
}

fn refuse(message: Str) -> u8 {
  io.report(Exit.bad_input.code, "forced-commit: {system.unquoted_line(message)}")
}

fn main() -> u8 {
  options = cli.read<Options>("forced-commit") catch e { return cli.report(e) }
  input = io.reader_or_stdin(options.file?.path()).read_all() catch e { return refuse("{e}") }
  text = input.utf8() else return refuse("the scenario isn't UTF-8")
  parsed = scenario.parse(text) catch e { return refuse("line {e.line_number}: {e.problem}") }
  played = simulation.play(parsed, options.seed, options.trace)
  for line in played.transcript { Console.print(printf.replace_control_chars(line)) }
  exit_for(played.cluster).code
}

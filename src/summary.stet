// Describes where a run stands. The table of systems is the simulator's view of all of them, but
// the repairs come only from the reports that have reached the root.
import unicode
import ./cluster { Cluster }
import ./messages { Decision, Override, Report }
import ./node { Node }
import ./payroll { root }
import ./repairs

pub fn lines(cluster: Cluster) -> List<Text> {
  var lines = system_lines(cluster)
  for override, reports in repairs.by_override(cluster) {
    lines.push("")
    lines.append(repair_lines(cluster, override, reports))
  }

  lines.push("")
  lines.push(verdict(cluster))
  lines
}

// Where one system stands, in a few words.
pub fn state_of(cluster: Cluster, node: Node) -> Text {
  state: Str = match node.books {
    :ended(decision) => past_tense(decision)
    :untouched => "dropped out"
    :pending => if node.is_stuck() { "stuck" } else { "yet to vote" }
  }

  override = node.override else return state
  "{state}, as forced at {cluster.name_of(override.at)}"
}

table past_tense(decision: Decision) -> Str {
  :commit => "committed"
  :abort  => "aborted"
}

table remedy(forced: Decision) -> Str {
  :commit => "but the run aborted. Reverse these postings:"
  :abort  => "but the run committed. Make these postings:"
}

fn system_lines(cluster: Cluster) -> List<Text> {
  outcome = if cluster.nodes[root].books is :ended(decision) {
    past_tense(decision)
  } else {
    "undecided"
  }

  rows: List<List<Text>> = cluster.nodes.map(node => {
    [cluster.name_of(node.id), state_of(cluster, node), unfinished_business(node)]
  })

  var lines: List<Text> = ["Outcome: {outcome}"]
  lines + indented_table(rows, [])
}

fn unfinished_business(node: Node) -> Str {
  match node.phase {
    :working => "(waiting to be asked)"
    :polling => "(waiting for votes)"
    :in_doubt => "(waiting for the outcome)"
    :committing => "(passing the outcome down)"
    :dropped_out | :no_record => if node.is_settled() { "" } else { "(passing a report up)" }
  }
}

// The reports that one override caused.
fn repair_lines(cluster: Cluster, override: Override, reports: [Report]) -> List<Text> {
  var rows = List<List<Text>>()
  for report in reports {
    name = cluster.name_of(report.system)
    if report.postings.value.is_empty() { rows.push([name, "(no postings of its own)"]) }
    for posting in report.postings.value {
      rows.push([name, posting.employee, posting.amount, posting.currency])
    }
  }

  at = cluster.name_of(override.at)
  var lines: List<Text> = [
    "An operator forced {override.decision} at {at}, {remedy(override.decision)}",
  ]
  lines + indented_table(rows, [:left, :left, :right])
}

fn verdict(cluster: Cluster) -> Text {
  repairs.Counts { postings, open_reports, cleared } = repairs.count(cluster)
  counts = "Postings to repair: {postings}. Open reports: {open_reports}. Cleared: {cleared}."
  if cluster.is_settled() { return counts }
  "{counts} The run hasn't settled, so more may come."
}

fn indented_table(rows: [List<Text>], alignments: [unicode.Align]) -> List<Text> {
  unicode.format_table(rows, alignments).lines().map(line => "  {line.trim_end()}")
}

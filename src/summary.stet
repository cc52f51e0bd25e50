// Describes where a run stands. The table of systems is the simulator's view of all of them, but
// the repairs come only from the reports that have reached the root.
import unicode
import ./cluster { Cluster }
import ./messages { Decision, Override, Report }
import ./node { Node }
import ./payroll { System, root }
import ./repair_list

// A posting's system, its employee and its amount.
const repair_columns: List<unicode.Align> = [:left, :left, :right]

pub fn lines(cluster: Cluster) -> List<Text> {
  // Each override's list appears once, between the table of systems and the counts.
  claim result
    == system_lines(cluster)
      + repair_list.by_override(cluster)
        .entry_list()
        .flat_map(group => repair_lines(cluster, group.key, group.value))
      + ["", verdict(cluster)]

  var lines = system_lines(cluster)
  groups = repair_list.by_override(cluster).entry_list()
  for done, group in groups {
    invariant lines
      == system_lines(cluster)
        + groups[..done].flat_map(each => repair_lines(cluster, each.key, each.value))

    lines.append(repair_lines(cluster, group.key, group.value))
  }

  lines.push("")
  lines.push(verdict(cluster))
  lines
}

// Where one system stands, in a few words.
pub fn state_of(cluster: Cluster, node: Node) -> Text {
  state: Str = match node.books {
    :ended(decision) => past_tense(decision)
    :untouched => "dropped out"
    :pending => if node.is_stuck() { "stuck" } else { "yet to vote" }
  }

  override = node.override else return state
  "{state}, as forced at {cluster.name_of(override.at)}"
}

table past_tense(decision: Decision) -> Str {
  :commit => "committed"
  :abort  => "aborted"
}

table remedy(forced: Decision) -> Str {
  :commit => "but the run aborted. Reverse these postings:"
  :abort  => "but the run committed. Make these postings:"
}

fn system_lines(cluster: Cluster) -> List<Text> {
  outcome = if cluster.nodes[root].books is :ended(decision) {
    past_tense(decision)
  } else {
    "undecided"
  }

  rows: List<List<Text>> = cluster.nodes.map(node => {
    [cluster.name_of(node.id), state_of(cluster, node), unfinished_business(node)]
  })

  var lines: List<Text> = ["Outcome: {outcome}"]
  lines + indented_table(rows, [])
}

fn unfinished_business(node: Node) -> Str {
  match node.phase {
    :working => "(waiting to be asked)"
    :polling => "(waiting for votes)"
    :in_doubt => "(waiting for the outcome)"
    :committing => "(passing the outcome down)"
    :dropped_out | :no_record => if node.is_settled() { "" } else { "(passing a report up)" }
  }
}

// The reports that one override caused, after a blank line.
fn repair_lines(cluster: Cluster, override: Override, reports: [Report]) -> List<Text> {
  proved require every report in reports { repair_list.belongs_under(cluster, report, override) }
  claim result.size >= 2 and result[0] == ""

  // Postings that were made are to be reversed, and those that weren't are to be made.
  claim every report in reports {
    at = cluster.tree.systems[override.at].name
    if cluster.nodes[report.system].books == :ended(:commit) {
      result[1] == "An operator forced commit at {at}, but the run aborted. Reverse these postings:"
    } else {
      result[1] == "An operator forced abort at {at}, but the run committed. Make these postings:"
    }
  }

  claim result[2..] == indented_table(repair_rows(cluster, reports), repair_columns)

  at = cluster.name_of(override.at)
  var lines: List<Text> = [
    "",
    "An operator forced {override.decision} at {at}, {remedy(override.decision)}",
  ]
  lines + indented_table(repair_rows(cluster, reports), repair_columns)
}

spec fn rows_for(system: System) -> List<List<Text>> {
  if system.postings.is_empty() { return [[system.name, "(no postings of its own)"]] }
  system.postings.map(posting => [system.name, posting.employee, posting.amount, posting.currency])
}

fn repair_rows(cluster: Cluster, reports: [Report]) -> List<List<Text>> {
  proved require every report in reports {
    report.postings.value == cluster.tree.systems.get(report.system)?.postings
  }

  // Each posting that the scenario gave these systems has one row.
  claim result == reports.flat_map(report => rows_for(cluster.tree.systems[report.system]))

  var rows = List<List<Text>>()
  for report in reports {
    name = cluster.name_of(report.system)
    if report.postings.value.is_empty() { rows.push([name, "(no postings of its own)"]) }
    for posting in report.postings.value {
      rows.push([name, posting.employee, posting.amount, posting.currency])
    }
  }

  rows
}

fn verdict(cluster: Cluster) -> Text {
  spec due = repair_list.count(cluster)
  claim result.starts_with(
    "Postings to repair: {due.postings}. Open reports: {due.open_reports}. Cleared: {due.cleared}."
  )

  claim cluster.is_settled() or result.ends_with("The run hasn't settled, so more may come.")

  repair_list.Counts { postings, open_reports, cleared } = repair_list.count(cluster)
  counts = "Postings to repair: {postings}. Open reports: {open_reports}. Cleared: {cleared}."
  if cluster.is_settled() { return counts }
  "{counts} The run hasn't settled, so more may come."
}

pub fn indented_table(rows: [List<Text>], alignments: [unicode.Align]) -> List<Text> {
  unicode.format_table(rows, alignments).lines().map(line => "  {line.trim_end()}")
}

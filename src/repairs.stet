// Works out the list that a payroll clerk acts on, from the reports that are open at the root.
import ./cluster { Cluster, is_cleared }
import ./guarantees
import ./messages { Override, Report }
import ./payroll { SystemId, root }

pub spec fn is_listed(cluster: Cluster, id: SystemId) -> Bool {
  cluster.nodes[root].open_reports.has(id)
}

// Its books ended one way, and the run's haven't ended that way.
pub spec fn ended_wrongly(cluster: Cluster, id: SystemId) -> Bool {
  cluster.nodes.get(id) is some(node)
    and node.books is :ended(_)
    and node.books != cluster.nodes[root].books
}

// A good posting is never listed, and once the run has settled, no bad one is missing.
pub proof fn lists_what_needs_repair(cluster: Cluster, id: SystemId) {
  claim if is_listed(cluster, id) { ended_wrongly(cluster, id) }
  claim if is_listed(cluster, id) and cluster.nodes[id].books == :ended(:abort) {
    cluster.nodes[root].books == :ended(:commit)
  }

  claim if cluster.is_settled() {
    is_listed(cluster, id) == (ended_wrongly(cluster, id) and not is_cleared(cluster, id))
  }

  guarantees.reports_are_exact(cluster, id)
  if id < cluster.nodes.size and cluster.is_settled() {
    guarantees.every_disagreement_is_reported(cluster, id)
  }
}

// The report has its system's postings, and that system followed this override.
pub spec fn belongs_under(cluster: Cluster, report: Report, override: Override) -> Bool {
  report.system < cluster.nodes.size
    and report.postings.value == cluster.tree.systems[report.system].postings
    and cluster.nodes[report.system].override == override
    and cluster.nodes[report.system].books == :ended(override.decision)
}

// Overrides and reports come in the order in which their systems were declared.
pub fn by_override(cluster: Cluster) -> Map<Override, List<Report>> {
  // Each listed system appears once in the whole list, and no other appears at all.
  claim every id: SystemId {
    appearances = result.values().sum(group => group.count(report => report.system == id))
    appearances == if is_listed(cluster, id) { 1 } else { 0 }
  }

  claim every override, group in result {
    not group.is_empty() and (every report in group { belongs_under(cluster, report, override) })
  }

  var reports = cluster.open_reports()
  spec open = reports
  reports.sort_by(report => (report.override.at, report.system))
  groups = reports.group_by(report => report.override)
  prove every report in open { belongs_under(cluster, report, report.override) } by {
    guarantees.reports_are_exact(cluster, report.system)
  }

  prove every report in reports { belongs_under(cluster, report, report.override) }
  prove every id: SystemId {
    groups.values().sum(group => group.count(report => report.system == id))
      == if is_listed(cluster, id) { 1 } else { 0 }
  } by {
    grouping_keeps_count(reports, groups, id)
    prove reports.count(report => report.system == id) == open.count(report => report.system == id)
    has_each_once(cluster.nodes[root].open_reports, id)
    prove open.count(report => report.system == id)
      == open.map(report => report.system).count(system => system == id)
  }

  groups
}

proof fn grouping_keeps_count(
  reports: [Report],
  groups: Map<Override, List<Report>>,
  id: SystemId,
) {
  require every report in reports { groups.has(report.override) }
  require every override, group in groups {
    identical(group, reports.filter(report => report.override == override))
  }

  claim groups.values().sum(group => group.count(report => report.system == id))
    == reports.count(report => report.system == id)

  sum_by_groups(reports, report => report.override, groups, report => Int(report.system == id))
}

proof fn has_each_once(systems: Set<SystemId>, id: SystemId) {
  claim systems.keys().count(system => system == id) == if systems.has(id) { 1 } else { 0 }

  if systems.keys().find(id) is some(at) {
    count_differs_at(systems.keys(), at, system => system == id, _ => false)
  }
}

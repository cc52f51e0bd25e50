// Works out the list that one play prints, from the reports that are open at the root.
import ./cluster { Cluster, is_cleared }
import ./counting { count_over_ids, count_splits, has_each_once, sum_over_ids }
import ./guarantees
import ./messages { Override, Report }
import ./payroll { SystemId, root }

pub spec fn is_listed(cluster: Cluster, id: SystemId) -> Bool {
  cluster.nodes[root].open_reports.has(id)
}

// Its books ended one way, and the run's haven't ended that way.
pub spec fn ended_wrongly(cluster: Cluster, id: SystemId) -> Bool {
  cluster.nodes.get(id) is some(node)
    and node.books is :ended(_)
    and node.books != cluster.nodes[root].books
}

// A good posting is never listed, and once the run has settled, no bad one is missing.
pub proof fn lists_what_needs_repair(cluster: Cluster, id: SystemId) {
  claim if is_listed(cluster, id) { ended_wrongly(cluster, id) }
  claim if is_listed(cluster, id) and cluster.nodes[id].books == :ended(:abort) {
    cluster.nodes[root].books == :ended(:commit)
  }

  claim if cluster.is_settled() {
    is_listed(cluster, id) == (ended_wrongly(cluster, id) and not is_cleared(cluster, id))
  }

  guarantees.reports_are_exact(cluster, id)
  if id < cluster.nodes.size and cluster.is_settled() {
    guarantees.every_disagreement_is_reported(cluster, id)
  }
}

// The report has its system's postings, and that system followed this override.
pub spec fn belongs_under(cluster: Cluster, report: Report, override: Override) -> Bool {
  report.system < cluster.nodes.size
    and report.postings.value == cluster.tree.systems[report.system].postings
    and cluster.nodes[report.system].override == override
    and cluster.nodes[report.system].books == :ended(override.decision)
}

// Overrides and reports come in the order in which their systems were declared.
pub fn list_order(report: Report) -> (SystemId, SystemId) { (report.override.at, report.system) }

pub fn by_override(cluster: Cluster) -> Map<Override, List<Report>> {
  // Each listed system appears once in the whole list, and no other appears at all.
  claim every id: SystemId {
    appearances = result.values().sum(group => group.count(report => report.system == id))
    appearances == if is_listed(cluster, id) { 1 } else { 0 }
  }

  claim every override, group in result {
    not group.is_empty() and (every report in group { belongs_under(cluster, report, override) })
  }

  var reports = cluster.open_reports()
  spec open = reports
  reports.sort_by(list_order)
  groups = reports.group_by(report => report.override)
  prove every report in open { belongs_under(cluster, report, report.override) } by {
    guarantees.reports_are_exact(cluster, report.system)
  }

  prove every report in reports { belongs_under(cluster, report, report.override) }
  prove every id: SystemId {
    groups.values().sum(group => group.count(report => report.system == id))
      == if is_listed(cluster, id) { 1 } else { 0 }
  } by {
    grouping_keeps_count(reports, groups, id)
    prove reports.count(report => report.system == id) == open.count(report => report.system == id)
    has_each_once(cluster.nodes[root].open_reports, id)
    prove open.count(report => report.system == id)
      == open.map(report => report.system).count(system => system == id)
  }

  groups
}

pub data Counts { postings: Int, open_reports: Int, cleared: Int }

spec fn postings_listed_for(cluster: Cluster, id: SystemId) -> Int {
  if is_listed(cluster, id) and cluster.tree.systems.get(id) is some(system) {
    system.postings.size
  } else {
    0
  }
}

pub fn count(cluster: Cluster) -> Counts {
  spec ids = range_list(0, cluster.nodes.size)
  claim result.postings == ids.sum(id => postings_listed_for(cluster, id))
  claim result.open_reports == ids.count(id => is_listed(cluster, id))
  claim result.cleared == ids.count(id => is_cleared(cluster, id))

  reports = cluster.open_reports()
  spec head = cluster.nodes[root]
  spec size = cluster.nodes.size
  prove every report in reports {
    report.postings.value.size == postings_listed_for(cluster, report.system)
  } by {
    guarantees.reports_are_exact(cluster, report.system)
  }

  prove reports.sum(report => report.postings.value.size)
    == head.open_reports.keys().sum(id => postings_listed_for(cluster, id))
  proof sum_over_ids(head.open_reports.keys(), size, id => postings_listed_for(cluster, id))
  proof count_over_ids(head.open_reports.keys(), size, id => is_listed(cluster, id))
  proof count_over_ids(head.reports.keys(), size, id => head.reports.has(id))
  proof count_splits(
    size,
    id => head.reports.has(id),
    id => is_listed(cluster, id),
    id => is_cleared(cluster, id),
  )
  Counts {
    postings: reports.sum(report => report.postings.value.size),
    open_reports: reports.size,
    cleared: cluster.nodes[root].reports.size - reports.size,
  }
}

proof fn grouping_keeps_count(
  reports: [Report],
  groups: Map<Override, List<Report>>,
  id: SystemId,
) {
  require every report in reports { groups.has(report.override) }
  require every override, group in groups {
    identical(group, reports.filter(report => report.override == override))
  }

  claim groups.values().sum(group => group.count(report => report.system == id))
    == reports.count(report => report.system == id)

  sum_by_groups(reports, report => report.override, groups, report => Int(report.system == id))
}

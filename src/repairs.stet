// What the book is told of a run: one repair for each posting whose report has reached the root.
import ./cluster { Cluster, is_cleared }
import ./guarantees
import ./messages { Decision, Report }
import ./payroll { Posting, SystemId, root }
import ./plays { Play }
import ./repair_list { belongs_under, list_order }

// Systems go by name, since their positions may differ from one scenario to the next.
pub data Repair { run: Text, system: Text, forced: Decision, forced_at: Text, posting: Posting }

// One play of a run, and what had reached the root by its end.
pub data Run {
  name: Text,
  play: Play,
  is_settled: Bool,
  repairs: List<Repair>,
  cleared_systems: Set<Text>,
} where repairs.all(repair => repair.run == name)

pub fn Run.clears(self, repair: Repair) -> Bool {
  repair.run == @name and @cleared_systems.has(repair.system)
}

pub fn for_book(cluster: Cluster, name: Str, take play: Play) -> Run {
  claim result.name == name
    and result.play == old play
    and result.is_settled == cluster.is_settled()
  claim result.repairs == all_reports(cluster).flat_map(report => repairs_in(cluster, report, name))
  claim every system: Text {
    result.cleared_systems.has(system) == any id: SystemId {
      is_cleared(cluster, id) and cluster.tree.systems.get(id)?.name == system
    }
  }

  head = cluster.nodes[root]
  cleared = head.reports.keys().filter(id => not head.open_reports.has(id))
  Run {
    name,
    play,
    is_settled: cluster.is_settled(),
    repairs: all_reports(cluster).flat_map(report => repairs_in(cluster, report, name)),
    cleared_systems: Set.of(cleared.map(id => cluster.tree.systems[id].name)),
  }
}

// Each report that has reached the root, in the order that the list would have if none were
// cleared.
fn all_reports(cluster: Cluster) -> List<Report> {
  claim every report in result { belongs_under(cluster, report, report.override) }
  claim every id: SystemId {
    result.count(report => report.system == id) == Int(cluster.nodes[root].reports.has(id))
  }

  head = cluster.nodes[root]
  reports = head.reports.values()
  prove every id, report in head.reports {
    report.system == id and belongs_under(cluster, report, report.override)
  } by {
    guarantees.reports_are_exact(cluster, id)
  }

  prove reports.map(report => report.system) == head.reports.keys()
  prove every id: SystemId {
    reports.count(report => report.system == id) == Int(head.reports.has(id))
  } by {
    prove reports.count(report => report.system == id)
      == reports.map(report => report.system).count(system => system == id)
  }

  reports.sorted_by(list_order)
}

fn repairs_in(cluster: Cluster, report: Report, run: Str) -> List<Repair> {
  // Each posting that the scenario gave this system becomes one repair.
  claim if belongs_under(cluster, report, report.override) {
    system = cluster.tree.systems[report.system]
    result.map(repair => repair.posting) == system.postings
      and (every repair in result {
        repair.run == run
          and repair.system == system.name
          and repair.forced_at == cluster.tree.systems[report.override.at].name
          and cluster.nodes[report.system].books == :ended(repair.forced)
      })
  }

  report.postings.value.map(posting => Repair {
    run,
    system: cluster.name_of(report.system),
    forced: report.override.decision,
    forced_at: cluster.name_of(report.override.at),
    posting,
  })
}

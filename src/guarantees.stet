// What's proved of a cluster at any moment, for any tree and after any events. The claims speak
// only of what the firm can see: the tree, each system's books and the root's reports. Cluster's
// own claims say what can't change from one moment to the next.
import ./cluster { Cluster, operator_decision, has_had_no_trouble, has_vetoed }
import ./invariants { backs_run }
import ./messages { Decision }
import ./payroll { SystemId, is_in_branch, is_unchanged_branch, root }

// Two systems that followed no override never end differently, whatever was forced elsewhere.
pub proof fn unforced_systems_agree(cluster: Cluster, a: SystemId, b: SystemId) {
  require a < cluster.nodes.size and b < cluster.nodes.size
  require cluster.nodes[a].override is none and cluster.nodes[b].override is none
  claim not (cluster.nodes[a].books == :ended(:commit) and cluster.nodes[b].books == :ended(:abort))

  follows_root(cluster, a)
  follows_root(cluster, b)
}

// Each override that a system followed is one that an operator made, there or above it.
pub proof fn override_has_a_source(cluster: Cluster, id: SystemId) {
  require id < cluster.nodes.size
  decreases id
  claim if cluster.nodes[id].override is some(override) {
    is_in_branch(cluster.tree, id, override.at)
      and operator_decision(cluster, override.at) == override.decision
      and cluster.nodes[override.at].override == override
  }

  if cluster.tree.systems[id].parent is some(parent) { override_has_a_source(cluster, parent) }
}

// The root's books are the outcome: they're never forced, and they commit only after every system
// has voted for the run.
pub proof fn commit_is_unanimous(cluster: Cluster, id: SystemId) {
  require id < cluster.nodes.size
  claim cluster.nodes[root].override is none
  claim if id != root and cluster.nodes[root].books == :ended(:commit) {
    cluster.nodes[id].has_promised or cluster.nodes[id].books is :untouched
  }

  follows_root(cluster, id)
}

// One system's refusal is enough to keep the run from committing.
pub proof fn a_veto_stops_the_run(cluster: Cluster, id: SystemId) {
  require has_vetoed(cluster, id)
  claim cluster.nodes[root].books != :ended(:commit)

  unforced_systems_agree(cluster, root, id)
}

// The rules and the claims both ask whether a system has voted, so this pins down what that means.
pub proof fn voted_means_promised_or_done(cluster: Cluster, id: SystemId) {
  require id < cluster.nodes.size
  claim cluster.nodes[id].has_voted()
    == (cluster.nodes[id].has_promised or cluster.nodes[id].books is not :pending)
}

// The rules and the claims both ask whether a system is stuck, so this pins down what that means.
pub proof fn stuck_means_promised_and_pending(cluster: Cluster, id: SystemId) {
  require id < cluster.nodes.size
  claim cluster.nodes[id].is_stuck()
    == (cluster.nodes[id].has_promised and cluster.nodes[id].books is :pending)
}

// Systems that always aborted would keep the other guarantees, but not this one.
pub proof fn only_trouble_aborts(cluster: Cluster, id: SystemId) {
  require id < cluster.nodes.size and has_had_no_trouble(cluster)
  claim cluster.nodes[id].books != :ended(:abort) or cluster.nodes[id].override is not none
  claim if cluster.is_settled() { cluster.nodes[root].books == :ended(:commit) }
}

// A system that dropped out has no postings, and its children have dropped out too.
pub proof fn only_unchanged_branches_drop_out(cluster: Cluster, id: SystemId) {
  require id < cluster.nodes.size and cluster.nodes[id].books is :untouched
  claim cluster.tree.systems[id].postings.is_empty()
  claim every child, system in cluster.tree.systems {
    if system.parent == id { cluster.nodes[child].books is :untouched }
  }
}

// A branch with no postings is never stuck or forced. It drops out as it votes, unless it aborts
// first, so it has dropped out of any run that commits. No commit or override is ever sent to it.
pub proof fn unchanged_branches_drop_out(cluster: Cluster, id: SystemId) {
  require root < id < cluster.nodes.size and is_unchanged_branch(cluster.tree, id)
  claim not cluster.nodes[id].is_stuck() and cluster.nodes[id].override is none
  claim if cluster.nodes[id].has_voted() { cluster.nodes[id].books is :untouched | :ended(:abort) }

  claim if cluster.nodes[root].books == :ended(:commit) { cluster.nodes[id].books is :untouched }
  claim every packet in cluster.in_flight {
    if packet.message is :down(child, :outcome(:commit) | :forced(_)) { child != id }
  }

  commit_is_unanimous(cluster, id)
}

// Once the run has settled, each system ended as the root did, or dropped out, or is reported.
pub proof fn every_disagreement_is_reported(cluster: Cluster, id: SystemId) {
  require id < cluster.nodes.size and cluster.is_settled()
  claim cluster.nodes[root].books is :ended(_)
  claim cluster.nodes[id].books == cluster.nodes[root].books
    or cluster.nodes[id].books is :untouched
    or cluster.nodes[root].reports.has(id)

  follows_root(cluster, id)
  reaches_root(cluster, id, id)
}

// A report has all of its system's postings and no others. That system's books really did follow
// the override that it names, which was made there or above it, and the run didn't end that way.
pub proof fn reports_are_exact(cluster: Cluster, id: SystemId) {
  claim if cluster.nodes[root].reports.get(id) is some(report) {
    report.system == id
      and id < cluster.nodes.size
      and report.postings.value == cluster.tree.systems[id].postings
      and cluster.nodes[id].books == :ended(report.override.decision)
      and cluster.nodes[root].books != :ended(report.override.decision)
      and (report.override.decision is :commit or cluster.nodes[root].books == :ended(:commit))
      and cluster.nodes[id].override == report.override
      and report.override.at <= id
      and is_in_branch(cluster.tree, id, report.override.at)
      and cluster.nodes[report.override.at].override == report.override
  }

  if cluster.nodes[root].reports.get(id) is some(report) {
    follows_root(cluster, id)
    override_has_a_source(cluster, id)
  }
}

// A commit comes down from the root, and the root's commit rests on every vote below it.
proof fn follows_root(cluster: Cluster, id: SystemId) {
  require id < cluster.nodes.size
  decreases id
  claim if cluster.nodes[id].outcome == Decision.commit {
    cluster.nodes[root].books == :ended(:commit)
  }

  claim if cluster.nodes[root].books == :ended(:commit) { backs_run(cluster.nodes[id]) }

  if cluster.tree.systems[id].parent is some(parent) { follows_root(cluster, parent) }
}

// In a settled run, whoever has a report has passed it up.
proof fn reaches_root(cluster: Cluster, holder: SystemId, system: SystemId) {
  require holder < cluster.nodes.size and cluster.is_settled()
  decreases holder
  claim if cluster.nodes[holder].reports.has(system) { cluster.nodes[root].reports.has(system) }

  if cluster.tree.systems[holder].parent is some(parent) { reaches_root(cluster, parent, system) }
}

// What stays true of the systems and their messages, whatever happens. The guarantees follow from
// these facts. None of this is built into the program.
import ./messages { Decision, Message, Reply, Report, Request }
import ./node { Input, Node }
import ./payroll { SystemId, Tree, is_unchanged_branch, root }

// One system

// It voted for the run, and hasn't heard that the run aborted.
pub spec fn backs_run(node: Node) -> Bool {
  node.phase is :in_doubt or node.outcome == Decision.commit or node.books is :untouched
}

// It's relying on a vote for the run from this child.
pub spec fn counts_on(node: Node, child: SystemId) -> Bool {
  backs_run(node) or (node.phase is (:working | :polling) and not node.awaited.has(child))
}

pub spec fn may_address(node: Node, child: SystemId) -> Bool {
  node.awaited.has(child) or node.participants.has(child)
}

pub spec fn has_closed(node: Node, system: SystemId) -> Bool {
  node.reports.has(system) and not node.open_reports.has(system)
}

// It hasn't aborted, or forgotten that it dropped out, so it would never vote `no`.
pub spec fn is_untroubled(node: Node) -> Bool {
  node.phase is not :no_record or node.outcome == Decision.commit
}

// The parts of one system's state agree with each other.
pub spec fn is_consistent(node: Node) -> Bool {
  fits_phase(node) and fits_books(node) and fits_reports(node)
}

pub spec fn fits_phase(node: Node) -> Bool {
  match node.phase {
    :working | :polling => node.books is :pending and not node.has_promised
    :dropped_out => node.books is :untouched and node.participants.is_empty()
    :in_doubt => node.has_promised and node.outcome is none
    :committing => node.outcome == Decision.commit and not node.participants.is_empty()
    :no_record =>
      node.participants.is_empty() and (node.outcome is not none or node.books is :untouched)
  }
}

pub spec fn fits_books(node: Node) -> Bool {
  if node.id == root and (node.has_promised or node.books is :untouched) { return false }
  if node.id != root and node.outcome == Decision.commit and not node.has_promised { return false }
  if node.override is some(override) {
    return node.has_promised and node.books == :ended(override.decision)
  }

  match node.books {
    :pending => node.outcome is none
    :untouched => node.outcome is none and not node.has_promised and node.postings.value.is_empty()
    :ended(decision) => node.outcome == decision
  }
}

// It has a report about itself just if it has heard that its override was wrong.
pub spec fn fits_reports(node: Node) -> Bool {
  own = node.reports.get(node.id)
  is_own_right = if node.override is some(override)
      and node.outcome is some(outcome)
      and outcome != override.decision {
    own is some(report) and report.override == override and report.postings == node.postings
  } else {
    own is none
  }

  is_own_right
    and (every system in node.open_reports { node.reports.has(system) })
    and (every system, report in node.reports { report.system == system })
}

// A request that this system could have sent, now or earlier.
pub spec fn stands_by_request(sender: Node, request: Request) -> Bool {
  match request {
    :prepare => true
    :outcome(:commit) => sender.outcome == Decision.commit
    :outcome(:abort) => sender.phase is :no_record
    :forced(override) => sender.override == override
    :receipt(system) => sender.reports.has(system)
  }
}

pub spec fn stands_by_reply(sender: Node, reply: Reply) -> Bool {
  match reply {
    :vote(:yes) | :inquiry => sender.has_promised
    :vote(:unchanged) => sender.books is :untouched
    :vote(:no) => sender.phase is :no_record
    :committed => sender.phase is :committing | :no_record
    :report(report) => sender.reports.get(report.system) == report
  }
}

// Only a system that voted `yes` has any use for these.
pub spec fn is_for_participants(request: Request) -> Bool {
  request is :outcome(:commit) | :forced(_)
}

// An input that a system can really get: the root has no parent, and nobody else is the first to
// report on it.
pub spec fn can_receive(node: Node, input: Input) -> Bool {
  match input {
    :request(_) => node.id != root
    :reply(_, :report(report)) => report.system != node.id or node.reports.has(node.id)
    else => true
  }
}

// A message that a system may send, when an input takes it from `was` to `now`.
pub spec fn may_send(was: Node, now: Node, input: Input, message: Message) -> Bool {
  match message {
    :up(child, reply) => child == now.id and child != root and stands_by_reply(now, reply)
    :down(child, request) => stands_by_request(now, request)
      and (may_address(was, child) or (input is :reply(sender, _) and sender == child))
      and (if is_for_participants(request) {
        now.participants.has(child) or input == :reply(child, :inquiry)
      })
  }
}

// All the ways in which an input may change a system.
pub spec fn may_become(was: Node, now: Node, input: Input) -> Bool {
  takes_nothing_back(was, now)
    and decides_fairly(was, now, input)
    and counts_fairly(was, now, input)
    and stays_in_for_a_reason(was, now, input)
    and aborts_for_a_reason(was, now, input)
    and keeps_reports(was, now, input)
}

pub spec fn takes_nothing_back(was: Node, now: Node) -> Bool {
  now.id == was.id
    and now.postings == was.postings
    and (was.books is :pending or now.books == was.books)
    and (was.outcome is none or now.outcome == was.outcome)
    and (was.override is none or now.override == was.override)
    and (not was.has_promised or now.has_promised)
    and (was.phase is not :no_record or now.phase is :no_record)
}

// A system that has promised takes the outcome only from its parent, and otherwise only the root
// can commit. An override comes from an operator or from the parent, and a stuck system never
// ignores its operator.
pub spec fn decides_fairly(was: Node, now: Node, input: Input) -> Bool {
  is_outcome_fair = if now.outcome is some(outcome) and was.outcome is none {
    if now.has_promised {
      was.phase is :in_doubt and input == :request(:outcome(outcome))
    } else {
      outcome is :abort or now.id == root
    }
  } else {
    now.has_promised == was.has_promised or now.phase is :in_doubt
  }

  is_override_fair = if now.override is some(override) and was.override is none {
    input == :request(:forced(override))
      or (was.is_stuck() and input == :event(:force(override.decision)) and override.at == now.id)
  } else {
    not (was.is_stuck() and input is :event(:force(_)))
  }

  is_outcome_fair and is_override_fair
}

// A child is counted only on its own vote, and is forgotten only on its own word or by an abort.
pub spec fn counts_fairly(was: Node, now: Node, input: Input) -> Bool {
  every child: SystemId {
    (not may_address(now, child) or may_address(was, child))
      and (not counts_on(now, child)
        or counts_on(was, child)
        or input == :reply(child, :vote(:unchanged))
        or (input == :reply(child, :vote(:yes)) and now.participants.has(child)))
      and (not was.participants.has(child)
        or now.participants.has(child)
        or input == :reply(child, :committed)
        or now.outcome == Decision.abort)
  }
}

// A system votes `yes` only for postings of its own, or for a child that voted `yes`.
pub spec fn stays_in_for_a_reason(was: Node, now: Node, input: Input) -> Bool {
  (was.has_promised
      or not now.has_promised
      or not now.postings.value.is_empty()
      or not now.participants.is_empty())
    and (every child in now.participants {
      was.participants.has(child) or input == :reply(child, :vote(:yes))
    })
}

pub spec fn aborts_for_a_reason(was: Node, now: Node, input: Input) -> Bool {
  if is_untroubled(now) or not is_untroubled(was) { return true }
  match input {
    :event(:give_up | :crash) => true
    :reply(_, :vote(:no)) => was.phase is :polling
    :request(:outcome(:abort)) => was.phase is :working | :polling | :in_doubt
    else => false
  }
}

// No report is made up, changed or opened again, and one is closed only by its receipt, or at the
// root by an operator.
pub spec fn keeps_reports(was: Node, now: Node, input: Input) -> Bool {
  every system: SystemId {
    closer: Input = if now.id == root { :event(:clear(system)) } else { :request(:receipt(system)) }
    if was.reports.has(system) {
      now.reports.get(system) == was.reports.get(system)
        and now.open_reports.has(system) == (was.open_reports.has(system) and input != closer)
    } else if now.reports.get(system) is some(report) {
      now.open_reports.has(system)
        and (system == now.id or (input is :reply(_, :report(received)) and received == report))
    } else {
      true
    }
  }
}

// The whole tree

pub spec fn is_child(tree: Tree, child: SystemId, parent: SystemId) -> Bool {
  child < tree.systems.size and tree.systems[child].parent == parent
}

// The node is the one for this place in the tree, and talks only to its own children.
pub spec fn fits_tree(tree: Tree, id: SystemId, node: Node) -> Bool {
  id < tree.systems.size
    and node.id == id
    and node.postings.value == tree.systems[id].postings
    and is_consistent(node)
    and (if node.override is some(override) { override.at <= id })
    and (every child: SystemId { not may_address(node, child) or is_child(tree, child, id) })
}

// What a parent and its child may know of each other.
pub spec fn are_in_step(parent: Node, child: Node) -> Bool {
  // The parent can't lose track of a child that still needs to hear of a commit.
  is_accounted_for = child.books is :untouched
    or child.outcome == Decision.commit
    or (child.phase is :in_doubt and parent.participants.has(child.id))

  (not counts_on(parent, child.id) or is_accounted_for)
    and (not parent.participants.has(child.id) or child.has_promised)
    and (child.outcome != Decision.commit or parent.outcome == Decision.commit)
    and (not child.has_promised
      or child.outcome != Decision.abort
      or parent.outcome == Decision.abort)
    and (child.override is none
      or child.override?.at == child.id
      or child.override == parent.override)
    and (every system: SystemId { not has_closed(child, system) or parent.reports.has(system) })
}

// The system that a report is about has the same report.
pub spec fn is_authentic(nodes: [Node], report: Report) -> Bool {
  report.system < nodes.size and nodes[report.system].reports.get(report.system) == report
}

pub spec fn is_sound(tree: Tree, nodes: [Node]) -> Bool {
  nodes.size == tree.systems.size
    and (every id in 0..nodes.size { fits_tree(tree, id, nodes[id]) })
    and (every id in 0..nodes.size {
      if tree.systems[id].parent is some(parent) { are_in_step(nodes[parent], nodes[id]) }
    })
    and (every id in 0..nodes.size {
      every system: SystemId {
        if nodes[id].reports.get(system) is some(report) { is_authentic(nodes, report) }
      }
    })
}

pub spec fn only_changed_branches_promise(tree: Tree, nodes: [Node]) -> Bool {
  every id in 0..tree.systems.size {
    if id < nodes.size and nodes[id].has_promised { not is_unchanged_branch(tree, id) }
  }
}

// The message is on a real link, and its sender still stands by it.
pub spec fn is_genuine(tree: Tree, nodes: [Node], message: Message) -> Bool {
  match message {
    :down(child, request) => child < tree.systems.size
      and tree.systems[child].parent is some(parent)
      and parent < nodes.size
      and stands_by_request(nodes[parent], request)
      and (if is_for_participants(request) { child < nodes.size and nodes[child].has_promised })
    :up(child, reply) => root < child < nodes.size and stands_by_reply(nodes[child], reply)
  }
}

// The input is a local event, or a genuine message for this system.
pub spec fn is_genuine_input(tree: Tree, nodes: [Node], id: SystemId, input: Input) -> Bool {
  match input {
    :request(request) => is_genuine(tree, nodes, :down(id, request))
    :reply(child, reply) => is_child(tree, child, id) and is_genuine(tree, nodes, :up(child, reply))
    :event(_) => true
  }
}

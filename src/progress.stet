// Why a run can't go on for ever: every change to a system uses up some of a finite amount of work,
// and a system that isn't settled keeps asking a question whose answer will change it. None of this
// is built into the program.
import ./cluster { Cluster, Packet }
import ./messages { Message }
import ./node { Input, Node, Phase }
import ./payroll { SystemId, Tree, root }

// One system

spec fn steps_left(phase: Phase) -> Int {
  match phase {
    :working => 5
    :polling => 4
    :in_doubt => 3
    :committing => 2
    :dropped_out => 1
    :no_record => 0
  }
}

// An awaited child counts twice, since it may become a participant. A report takes two off as it's
// saved, and puts one back until it's closed.
pub spec fn work_left(node: Node) -> Int {
  steps_left(node.phase)
    + (if node.override is none { 1 } else { 0 })
    + 2 * node.awaited.size
    + node.participants.size
    + node.open_reports.size
    - 2 * node.reports.size
}

// What a system that has voted still has to ask, or the first such thing if there are several.
pub spec fn next_question(node: Node) -> Message? {
  if node.phase is :in_doubt { return :up(node.id, :inquiry) }
  if node.phase is :committing {
    return :down(try node.participants.keys().first(), :outcome(:commit))
  }

  if node.id == root { return none }
  :up(node.id, :report(try node.reports.get(try node.open_reports.keys().first())))
}

// What a system has to send back, however often it's asked.
pub spec fn answer_to(node: Node, input: Input) -> Message? {
  match input {
    :reply(child, :inquiry) if node.phase is :committing => :down(child, :outcome(:commit))
    :reply(child, :inquiry) if node.phase is :no_record => :down(child, :outcome(:abort))
    :reply(child, :report(report)) => :down(child, :receipt(report.system))
    :request(:outcome(:commit)) if node.phase is :in_doubt | :committing | :no_record =>
      :up(node.id, :committed)
    else => none
  }
}

pub spec fn is_waiting_for(node: Node, input: Input) -> Bool {
  match input {
    :request(:outcome(_)) => node.phase is :in_doubt
    :request(:receipt(system)) => node.id != root and node.open_reports.has(system)
    :reply(child, :committed) => node.phase is :committing and node.participants.has(child)
    else => false
  }
}

// The whole tree

// No system can save more than one report about each, so the allowance keeps this from going
// below 0.
pub spec fn total_work(nodes: [Node]) -> Int {
  nodes.sum(node => work_left(node)) + 2 * nodes.size * nodes.size
}

pub spec fn has_advanced(was: Cluster, now: Cluster) -> Bool {
  total_work(now.nodes) < total_work(was.nodes)
}

spec fn receiver_of(tree: Tree, nodes: [Node], message: Message) -> Node? {
  match message {
    :down(child, _) => nodes.get(child)
    :up(child, _) => nodes.get(try tree.systems.get(child)?.parent)
  }
}

spec fn input_of(message: Message) -> Input {
  match message {
    :down(_, request) => :request(request)
    :up(child, reply) => :reply(child, reply)
  }
}

// Its receiver is waiting for it.
pub spec fn is_answer(tree: Tree, nodes: [Node], message: Message) -> Bool {
  receiver_of(tree, nodes, message) is some(node) and is_waiting_for(node, input_of(message))
}

// Its receiver will send back an answer.
pub spec fn is_question(tree: Tree, nodes: [Node], message: Message) -> Bool {
  receiver_of(tree, nodes, message) is some(node)
    and answer_to(node, input_of(message)) is some(answer)
    and is_answer(tree, nodes, answer)
}

pub spec fn has_answer(cluster: Cluster) -> Bool {
  any packet in cluster.in_flight.items() { is_answer(cluster.tree, cluster.nodes, packet.message) }
}

pub spec fn has_question(cluster: Cluster) -> Bool {
  any packet in cluster.in_flight.items() {
    is_question(cluster.tree, cluster.nodes, packet.message)
  }
}

// The oldest `count` messages have arrived, and no other has been lost. Unless that got some work
// done, none of them was an answer, and any question among them has had its answer sent.
pub spec fn has_delivered(was: Cluster, now: Cluster, count: Int) -> Bool {
  packets = was.in_flight.items()
  has_advanced(was, now)
    or (identical(now.nodes, was.nodes)
      and 0 <= count <= packets.size
      and packets[count..].is_prefix_of(now.in_flight.items())
      and (every at in 0..count {
        not is_answer(was.tree, was.nodes, packets[at].message)
          and (not is_question(was.tree, was.nodes, packets[at].message) or has_answer(now))
      }))
}

pub spec fn has_sent(cluster: Cluster, message: Message) -> Bool {
  cluster.in_flight.items().has(Packet { message })
}

// The system has its next question in flight, if it has one.
pub spec fn has_asked(cluster: Cluster, id: SystemId) -> Bool {
  if cluster.nodes.get(id) is some(node) and next_question(node) is some(question) {
    has_sent(cluster, question)
  } else {
    true
  }
}

pub spec fn have_all_voted(cluster: Cluster) -> Bool {
  every node in cluster.nodes { node.has_voted() }
}

pub proof fn work_is_finite(cluster: Cluster) {
  claim total_work(cluster.nodes) >= 0

  size = cluster.nodes.size
  prove every id in 0..size { cluster.nodes[id].reports.size <= size } by {
    pigeonhole_in_range(cluster.nodes[id].reports.keys(), system => system, 0, size)
  }
}

pub proof fn has_no_deadlock(cluster: Cluster) {
  claim if have_all_voted(cluster)
      and (every id in 0..cluster.nodes.size { has_asked(cluster, id) }) {
    cluster.is_settled() or has_question(cluster)
  }

  if have_all_voted(cluster)
      and (every id in 0..cluster.nodes.size { has_asked(cluster, id) })
      and cluster.nodes.find_where(node => not node.is_settled()) is some(id) {
    someone_has_a_question(cluster, id)
  }
}

// The highest system that isn't settled has a parent that is, which can tell
// it the outcome, and children that have promised, which can confirm a commit.
proof fn someone_has_a_question(cluster: Cluster, id: SystemId) {
  require id < cluster.nodes.size and not cluster.nodes[id].is_settled()
  require have_all_voted(cluster)
  require every other in 0..cluster.nodes.size { has_asked(cluster, other) }
  decreases id
  claim has_question(cluster)

  if cluster.tree.systems[id].parent is some(parent) and not cluster.nodes[parent].is_settled() {
    someone_has_a_question(cluster, parent)
  } else {
    prove has_asked(cluster, id)
    prove next_question(cluster.nodes[id]) is some(question)
      and is_question(cluster.tree, cluster.nodes, question)
  }
}

pub proof fn deliveries_add_up(first: Cluster, second: Cluster, third: Cluster, count: Int) {
  require first.tree == second.tree and second.tree == third.tree
  require 0 <= count < first.in_flight.size and has_delivered(first, second, count)
  require total_work(third.nodes) <= total_work(second.nodes)
  require second.in_flight.is_empty() or has_delivered(second, third, 1)
  claim has_delivered(first, third, count + 1)
}

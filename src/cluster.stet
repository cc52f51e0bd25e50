// Every system of a tree, and the messages between them. It has no clock and makes no choices: its
// caller picks each event, so it can go through every order of deliveries, losses and crashes.
import ./induction
import ./invariants {
  is_genuine, is_genuine_input, is_sound, is_untroubled, only_changed_branches_promise,
}
import ./messages { Decision, Message, Override, Report }
import ./node { Event, Input, Node }
import ./payroll { SystemId, Tree, root }
import ./progress {
  answer_to, has_advanced, has_asked, has_delivered, has_sent, is_waiting_for, next_question,
}

// What the network does with the oldest message that's in flight.
pub type Fate =
  | deliver
  | duplicate  // deliver it, and keep a copy in flight
  | delay      // put it behind the others
  | lose

// A message in flight. A copy is one that the network made, which its receiver can't tell.
pub data Packet { message: Message, is_copy: Bool = false }

pub type Cluster {
  pub readonly tree: Tree,
  pub readonly nodes: List<Node>,
  pub readonly in_flight: Deque<Packet> = Deque(),
}
  claim is_sound(@tree, @nodes)
  claim only_changed_branches_promise(@tree, @nodes)
  claim every packet in @in_flight { is_genuine(@tree, @nodes, packet.message) }
  // The tree stays as it is, and so do books that have ended. No vote is taken back. A report at
  // the root is never lost or changed, and one that was cleared stays cleared.
  claim every method { is_later(old self, self) }

spec fn is_later(was: Cluster, now: Cluster) -> Bool {
  now.tree == was.tree
    and (every id in 0..was.nodes.size {
      (was.nodes[id].books is :pending or now.nodes[id].books == was.nodes[id].books)
        and (not was.nodes[id].has_voted() or now.nodes[id].has_voted())
    })
    and (every system: SystemId {
      if was.nodes[root].reports.get(system) is some(report) {
        now.nodes[root].reports.get(system) == report
          and (was.nodes[root].open_reports.has(system)
            or not now.nodes[root].open_reports.has(system))
      }
    })
}

// The root has had a report about this system, and no longer lists it.
pub spec fn is_cleared(cluster: Cluster, system: SystemId) -> Bool {
  cluster.nodes[root].reports.has(system) and not cluster.nodes[root].open_reports.has(system)
}

// What an operator forced at this very system, as opposed to an override that came down to it.
pub spec fn operator_decision(cluster: Cluster, id: SystemId) -> Decision? {
  override = try cluster.nodes.get(id)?.override
  if override.at == id { override.decision } else { none }
}

// It has aborted, and not because of an override.
pub spec fn has_vetoed(cluster: Cluster, id: SystemId) -> Bool {
  cluster.nodes.get(id) is some(node) and node.books == :ended(:abort) and node.override is none
}

// True until some system crashes or gives up, and often after that too.
pub spec fn has_had_no_trouble(cluster: Cluster) -> Bool {
  every node in cluster.nodes { is_untroubled(node) }
}

spec fn has_no_override(cluster: Cluster) -> Bool {
  every node in cluster.nodes { node.override is none }
}

pub fn Cluster.new(take tree: Tree) -> Cluster {
  claim result.tree == old tree
    and has_no_override(result)
    and has_had_no_trouble(result)
    and result.nodes[root].reports.is_empty()

  var children = List.filled(tree.systems.size, Set<SystemId>())
  for id, system in tree.systems {
    invariant every parent in 0..children.size {
      every child: SystemId {
        children[parent].has(child) == (child < id and tree.systems[child].parent == parent)
      }
    }

    if system.parent is some(parent) { children[parent].add(id) }
  }

  var nodes = List<Node>()
  for id, system in tree.systems {
    invariant nodes.size == id
    invariant every made in 0..id { induction.is_fresh(tree, made, nodes[made]) }

    nodes.push(Node.new(id, children[id], system.postings))
  }

  proof induction.starts_sound(tree, nodes)
  Cluster { tree, nodes }
}

// No system is waiting for anything.
pub fn Cluster.is_settled(self) -> Bool { @nodes.all(node => node.is_settled()) }

// The reports that have reached the root, and that nobody has cleared.
pub fn Cluster.open_reports(self) -> List<Report> {
  claim result.size == @nodes[root].open_reports.size
  claim result.map(report => report.system) == @nodes[root].open_reports.keys()
  claim every system in @nodes[root].open_reports {
    any report in result { report.system == system }
  }

  claim every report in result {
    @nodes[root].reports.get(report.system) == report and not is_cleared(self, report.system)
  }

  head = @nodes[root]
  head.open_reports.map(system => head.reports[system])
}

pub fn Cluster.name_of(self, id: SystemId) -> Str { @tree.systems[id].name }

// A message's sender and its receiver.
pub fn Cluster.ends_of(self, message: Message) -> (SystemId, SystemId) {
  match message {
    :down(child, _) => (@parent_of(child), child)
    :up(child, _) => (child, @parent_of(child))
  }
}

fn Cluster.parent_of(self, child: SystemId) -> SystemId {
  @tree.systems[child].parent else panic("the root has no link above it")
}

pub fn Cluster.apply(edit self, id: SystemId, event: Event) {
  require id < @nodes.size

  // Forcing a stuck system overrides that one, as the operator asked. No other event touches an
  // override, wherever it is.
  claim every other in 0..@nodes.size {
    was = (old @nodes)[other]
    if other == id and was.is_stuck() and event is :force(decision) {
      @nodes[id].override == Override { decision, at: id } and @nodes[id].books == :ended(decision)
    } else {
      @nodes[other].override == was.override
    }
  }

  // An operator can clear a report, and nothing else does.
  claim if id == root and event is :clear(system) { not @nodes[root].open_reports.has(system) }
  claim every system: SystemId {
    is_cleared(self, system) == is_cleared(old self, system) or event == :clear(system)
  }

  claim if has_had_no_trouble(old self) and event is not (:crash | :give_up) {
    has_had_no_trouble(self)
  }

  claim has_delivered(old self, self, 0)
  claim if event is :retry { has_advanced(old self, self) or has_asked(self, id) }
  claim if event is :give_up { @nodes[id].has_voted() }
  claim if event is (:give_up | :crash) and not (old @nodes)[id].has_voted() {
    has_vetoed(self, id)
  }

  @hand_to(id, :event(event))
}

pub fn Cluster.move_oldest(edit self, fate: Fate) {
  // No message starts an override, or clears a report.
  claim every id: SystemId {
    operator_decision(self, id) == operator_decision(old self, id)
  }

  claim if has_no_override(old self) { has_no_override(self) }
  claim every system: SystemId { is_cleared(self, system) == is_cleared(old self, system) }

  // Nor does losing, delaying or repeating one abort the run.
  claim if has_had_no_trouble(old self) { has_had_no_trouble(self) }

  claim @in_flight.size >= (old @in_flight).size - 1
  claim if fate is :deliver and not (old @in_flight).is_empty() { has_delivered(old self, self, 1) }

  packet = @in_flight.pop_front() else return
  if fate is :duplicate { @in_flight.push_back(Packet { ..packet, is_copy: true }) }
  if fate is :delay { @in_flight.push_back(packet) }
  if fate is :delay | :lose { return }
  match packet.message {
    :down(child, request) => @hand_to(child, :request(request))
    :up(child, reply) => @hand_to(@parent_of(child), :reply(child, reply))
  }
}

fn Cluster.hand_to(edit self, id: SystemId, input: Input) {
  proved require id < @nodes.size and is_genuine_input(@tree, @nodes, id, input)
  claim has_advanced(old self, self) or identical(@nodes, old @nodes)
  claim if is_waiting_for((old @nodes)[id], input) { has_advanced(old self, self) }
  claim (old @in_flight).items().is_prefix_of(@in_flight.items())
  claim if answer_to((old @nodes)[id], input) is some(answer) { has_sent(self, answer) }
  claim if input == :event(:retry) { has_asked(self, id) }

  spec before = @nodes
  sent = @nodes[id].handle(input)
  proof induction.stays_sound(@tree, before, @nodes, id, input)
  proof induction.promises_stay_needed(@tree, before, @nodes, id, input)
  proof induction.no_message_starts_trouble(@tree, before, @nodes[id], id, input)
  send(edit @in_flight, sent)
}

fn send(edit in_flight: Deque<Packet>, sent: [Message]) {
  claim in_flight.items() == (old in_flight).items() + sent.map(message => Packet { message })

  for message in sent { in_flight.push_back(Packet { message }) }
}

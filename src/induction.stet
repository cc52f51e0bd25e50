// Proves that the invariants hold at the start, and after any input to any system.
import ./invariants {
  are_in_step, fits_tree, is_child, is_consistent, is_genuine, is_genuine_input, is_sound,
  is_untroubled, may_become, may_send, only_changed_branches_promise, stands_by_request,
}
import ./messages { Message }
import ./node { Input, Node }
import ./payroll { SystemId, Tree, is_in_branch, is_unchanged_branch, root }

// A system to which nothing has happened yet.
pub spec fn is_fresh(tree: Tree, id: SystemId, node: Node) -> Bool {
  fits_tree(tree, id, node)
    and node.phase is :working
    and node.participants.is_empty()
    and node.reports.is_empty()
    and (every child: SystemId { node.awaited.has(child) == is_child(tree, child, id) })
}

pub proof fn starts_sound(tree: Tree, nodes: [Node]) {
  require nodes.size == tree.systems.size
  require every id in 0..nodes.size { is_fresh(tree, id, nodes[id]) }
  claim is_sound(tree, nodes)
}

pub proof fn stays_sound(tree: Tree, was: [Node], now: [Node], id: SystemId, input: Input) {
  require is_sound(tree, was) and id < was.size and is_genuine_input(tree, was, id, input)
  require now.size == was.size
  require every other in 0..was.size { other == id or identical(now[other], was[other]) }
  require is_consistent(now[id]) and may_become(was[id], now[id], input)
  claim is_sound(tree, now)
  claim every message: Message {
    if is_genuine(tree, was, message) or may_send(was[id], now[id], input, message) {
      is_genuine(tree, now, message)
    }
  }

  // Only one system changed, so only its link to its parent and those to its children can break.
  prove fits_tree(tree, id, now[id])

  if tree.systems[id].parent is some(parent) {
    child_stays_in_step(was[parent], was[id], now[id], input)
  }

  prove every child in 0..now.size {
    if is_child(tree, child, id) { are_in_step(now[id], now[child]) }
  }
}

proof fn child_stays_in_step(parent: Node, was: Node, now: Node, input: Input) {
  require is_consistent(parent) and is_consistent(was) and is_consistent(now) and was.id != root
  require are_in_step(parent, was) and may_become(was, now, input)
  require if input is :request(request) { stands_by_request(parent, request) }
  claim are_in_step(parent, now)
}

// A new promise rests on the system's own postings, or on a child's promise.
pub proof fn promises_stay_needed(
  tree: Tree,
  was: [Node],
  now: [Node],
  id: SystemId,
  input: Input,
) {
  require is_sound(tree, now) and only_changed_branches_promise(tree, was)
  require id < was.size and now.size == was.size
  require every other in 0..was.size { other == id or identical(now[other], was[other]) }
  require may_become(was[id], now[id], input)
  claim only_changed_branches_promise(tree, now)

  if now[id].has_promised and not was[id].has_promised {
    if now[id].participants.keys().first() is some(child) {
      prove is_child(tree, child, id) and was[child].has_promised
      prove every below in 0..now.size {
        if is_in_branch(tree, below, child) { is_in_branch(tree, below, id) }
      } by {
        branches_nest(tree, below, child, id)
      }
    }
  }
}

proof fn branches_nest(tree: Tree, id: SystemId, child: SystemId, top: SystemId) {
  require is_child(tree, child, top) and is_in_branch(tree, id, child)
  decreases id
  claim is_in_branch(tree, id, top)

  if id != child and tree.systems[id].parent is some(parent) {
    branches_nest(tree, parent, child, top)
  }
}

// Without any trouble, a `no` or an "abort" can only be a late answer from a system that has
// committed and forgotten the run. By then, its receiver is past acting on it.
pub proof fn no_message_starts_trouble(
  tree: Tree,
  was: [Node],
  now: Node,
  id: SystemId,
  input: Input,
) {
  require is_sound(tree, was) and id < was.size and is_genuine_input(tree, was, id, input)
  require may_become(was[id], now, input)
  claim if was.all(node => is_untroubled(node)) and input is not :event(:give_up | :crash) {
    is_untroubled(now)
  }
}

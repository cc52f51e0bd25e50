// What a payroll run is made of: a tree of systems, and the postings that each has to make.
import ./amounts { Amount }

// A system's position in its `Tree`.
pub type SystemId = Size

pub const root: SystemId = 0

pub data Posting { employee: Text, amount: Amount, currency: Text }

pub data System { name: Text, parent: SystemId?, postings: List<Posting> = [] }

// The root comes first, and every other system comes after its parent, so there can't be a cycle.
pub type Tree { pub readonly systems: List<System> }
  claim @systems.size > 0 and @systems[root].parent is none
  claim every id in 1..@systems.size { @systems[id].parent is some(parent) and parent < id }

pub fn Tree.new(root_name: Str) -> Tree {
  Tree { systems: [System { name: root_name, parent: none }] }
}

pub fn Tree.add_system(edit self, name: Str, parent: SystemId) -> SystemId {
  require parent < @systems.size

  @systems.push(System { name, parent })
  @systems.size - 1
}

pub fn Tree.add_posting(edit self, id: SystemId, take posting: Posting) {
  require id < @systems.size

  @systems[id].postings.push(posting)
}

// The system is `top`, or a subsystem of it at any depth.
pub spec fn is_in_branch(tree: Tree, id: SystemId, top: SystemId) -> Bool {
  decreases id

  if id >= tree.systems.size { return false }
  id == top or (tree.systems[id].parent is some(parent) and is_in_branch(tree, parent, top))
}

pub spec fn is_unchanged_branch(tree: Tree, top: SystemId) -> Bool {
  every id, system in tree.systems {
    if is_in_branch(tree, id, top) { system.postings.is_empty() }
  }
}

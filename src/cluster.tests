// Runs random trees through random events. The checks read only the systems' books, which are what
// the firm would see, and share no logic with the rules.
import random
import ./messages { Decision }
import ./payroll { Posting }

// Up to seven systems, about a third of which have no postings.
fn random_tree(edit rng: random.Rng) -> Tree {
  var tree = Tree.new("s0")
  for id in 1..=rng.below(7) { _ = tree.add_system("s{id}", rng.below(id)) }
  for id in 0..tree.systems.size {
    for n in 0..rng.below(3) {
      tree.add_posting(id, Posting { employee: "e{id}.{n}", amount: "1.00", currency: "EUR" })
    }
  }

  tree
}

// An early crash nearly always aborts the run, so those are kept rare enough for many to commit.
fn Cluster.take_random_step(edit self, edit rng: random.Rng) {
  id = rng.below(@nodes.size)
  match rng.below(100) {
    0..=39 => @move_oldest(:deliver)
    40..=49 => @move_oldest(:duplicate)
    50..=69 => @move_oldest(:delay)
    70..=79 => @move_oldest(:lose)
    80..=94 => @apply(id, :retry)
    else => if @nodes[id].has_voted() or rng.below(4) == 0 {
      @apply(id, if rng.chance(0.5) { :crash } else { :give_up })
    }
  }
}

// Contact returns: every system retries, and every message arrives. The rounds are counted, so a
// system that stayed stuck would show.
fn Cluster.restore_contact(edit self) {
  for round in 0..3 {
    for id in 0..@nodes.size {
      @apply(id, if round == 1 { :give_up } else { :retry })
    }

    while not @in_flight.is_empty() { @move_oldest(:deliver) }
  }
}

// The system, and then each one above it.
fn path_to_root(tree: Tree, id: SystemId) -> List<SystemId> {
  var path: List<SystemId> = [id]
  while tree.systems[path[path.size - 1]].parent is some(parent) { path.push(parent) }
  path
}

fn Cluster.has_ended(self, books: node.Books) -> Bool { @nodes.any(node => node.books == books) }

test "without an override, all systems end the same way" (seed: u32) {
  var rng = random.new(seed), commits = 0
  for _ in 0..100 {
    var cluster = Cluster.new(random_tree(edit rng))
    cluster.apply(root, :start)
    for _ in 0..rng.below(200) {
      cluster.take_random_step(edit rng)
      expect not (cluster.has_ended(:ended(:commit)) and cluster.has_ended(:ended(:abort)))
    }

    cluster.restore_contact()
    expect cluster.is_settled()
    outcome = cluster.nodes[root].books
    expect outcome is :ended(_)
    for id, node in cluster.nodes {
      is_unchanged = cluster.tree.systems[id].postings.is_empty()
      expect node.books == outcome or (node.books == :untouched and is_unchanged)
    }

    if outcome == :ended(:commit) { commits += 1 }
  }

  expect 0 < commits < 100  // Both outcomes were tried.
}

test "with no faults, a run commits without a retry" (seed: u32) {
  var rng = random.new(seed)
  var cluster = Cluster.new(random_tree(edit rng))
  cluster.apply(root, :start)
  while not cluster.in_flight.is_empty() { cluster.move_oldest(:deliver) }
  expect cluster.is_settled() and cluster.nodes[root].books == :ended(:commit)
}

test "with no faults, an unchanged branch exchanges only a prepare and a vote" (seed: u32) {
  var rng = random.new(seed)
  var cluster = Cluster.new(random_tree(edit rng))
  var changed = Set.of([root]), messages_by_link = Map<SystemId, Int>()
  for id, system in cluster.tree.systems {
    if not system.postings.is_empty() { changed.extend(path_to_root(cluster.tree, id)) }
  }

  cluster.apply(root, :start)
  while cluster.in_flight.first()?.message is some(:down(child, _) | :up(child, _)) {
    messages_by_link.increment(child)
    cluster.move_oldest(:deliver)
  }

  for id in 1..cluster.nodes.size {
    expect (cluster.nodes[id].books is :untouched) == not changed.has(id)
    expect messages_by_link.get(id) == if changed.has(id) { 4 } else { 2 }
  }
}

test "once contact returns, the root lists exactly the books that ended the wrong way" (seed: u32) {
  var rng = random.new(seed), wrong_outcomes = Set<node.Books>()
  for _ in 0..300 {
    var cluster = Cluster.new(random_tree(edit rng))
    var forced = Map<SystemId, Decision>(), cleared = Set<SystemId>()
    cluster.apply(root, :start)
    for _ in 0..rng.below(300) {
      cluster.take_random_step(edit rng)
      id = rng.below(cluster.nodes.size)
      if cluster.nodes[id].is_stuck() and rng.chance(0.1) {
        forced[id] = if rng.chance(0.5) { :commit } else { :abort }
        cluster.apply(id, :force(forced[id]))
      }

      if cluster.nodes[root].open_reports.has(id) and rng.chance(0.05) {
        cluster.apply(root, :clear(id))
        cleared.add(id)
      }
    }

    cluster.restore_contact()
    expect cluster.is_settled() and not cluster.has_ended(:pending)
    head = cluster.nodes[root]
    for id, node in cluster.nodes {
      is_wrong = node.books != head.books and node.books != :untouched
      expect head.reports.has(id) == is_wrong
      expect head.open_reports.has(id) == (is_wrong and not cleared.has(id))
      if forced.get(id) is some(decision) { expect node.books == :ended(decision) }
      report = head.reports.get(id) else continue
      expect report.postings.value == cluster.tree.systems[id].postings
      expect node.books == :ended(report.override.decision)
      expect forced.get(report.override.at) == report.override.decision
      expect path_to_root(cluster.tree, id).has(report.override.at)
      wrong_outcomes.add(node.books)
    }
  }

  expect wrong_outcomes.size == 2  // Overrides were wrong in both directions.
}

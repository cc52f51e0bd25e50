import ./payroll { Posting, Tree }

// A chain of three systems, in which both below the root have voted yes, and the root hasn't heard.
fn stuck_chain() -> Cluster {
  var tree = Tree.new("hq")
  lyon = tree.add_system("lyon", tree.add_system("france", root))
  tree.add_posting(lyon, Posting { employee: "Zoé Roux", amount: "2950.00", currency: "EUR" })
  tree.add_posting(lyon, Posting { employee: "Ana", amount: "-7.5", currency: "CHF" })
  var cluster = Cluster.new(tree)
  cluster.apply(root, :start)
  for _ in 0..3 { cluster.move_oldest(:deliver) }
  cluster.move_oldest(:lose)
  cluster
}

test "an unsettled run says that its list may be incomplete" {
  expect lines(stuck_chain()).join("\n") == """
    Outcome: undecided
      hq      yet to vote  (waiting for votes)
      france  stuck        (waiting for the outcome)
      lyon    stuck        (waiting for the outcome)

    Postings to repair: 0. Open reports: 0. Cleared: 0. The run hasn't settled, so more may come.
    """
}

test "repairs are listed under the override that caused them" {
  var cluster = stuck_chain()
  cluster.apply(1, :force(:commit))
  cluster.apply(root, :give_up)
  while not cluster.in_flight.is_empty() { cluster.move_oldest(:deliver) }
  expect lines(cluster).join("\n") == """
    Outcome: aborted
      hq      aborted
      france  committed, as forced at france
      lyon    committed, as forced at france

    An operator forced commit at france, but the run aborted. Reverse these postings:
      france  (no postings of its own)
      lyon    Zoé Roux                  2950.00  EUR
      lyon    Ana                          -7.5  CHF

    Postings to repair: 2. Open reports: 2. Cleared: 0.
    """

  cluster.apply(root, :clear(2))
  expect lines(cluster).last() == "Postings to repair: 0. Open reports: 1. Cleared: 1."
}

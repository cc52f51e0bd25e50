const wages = Posting { employee: "Ana", amount: "3100.00", currency: "EUR" }

// System 1, with children 2 and 3, after it has been asked to prepare.
fn polling(postings: [Posting]) -> Node {
  var node = Node.new(1, Set.of([2, 3]), postings)
  _ = node.on_request(:prepare)
  node
}

// The same system, after 2 has voted yes and 3 has dropped out.
fn in_doubt() -> Node {
  var node = polling([wages])
  _ = node.on_reply(2, :vote(:yes))
  _ = node.on_reply(3, :vote(:unchanged))
  node
}

test "a system passes prepare down, and votes only after all of its children" {
  var node = Node.new(1, Set.of([2, 3]), [wages])
  expect node.on_request(:prepare) == [:down(2, :prepare), :down(3, :prepare)]
  expect node.on_reply(2, :vote(:yes)) == []
  expect node.on_reply(2, :vote(:yes)) == []
  expect node.retry() == [:down(3, :prepare)]
  expect node.on_reply(3, :vote(:yes)) == [:up(1, :vote(:yes))]
  expect node.on_request(:prepare) == [:up(1, :vote(:yes))]
}

test "an unchanged branch drops out" {
  var node = polling([])
  _ = node.on_reply(2, :vote(:unchanged))
  expect node.on_reply(3, :vote(:unchanged)) == [:up(1, :vote(:unchanged))]
  expect node.is_settled() and node.books == :untouched and node.retry() == []
  expect node.on_request(:prepare) == [:up(1, :vote(:unchanged))]
}

test "an unchanged system stays in for a subsystem that has postings" {
  var node = polling([])
  _ = node.on_reply(2, :vote(:yes))
  expect node.on_reply(3, :vote(:unchanged)) == [:up(1, :vote(:yes))]
}

test "one no aborts the branch" {
  var node = polling([wages])
  _ = node.on_reply(2, :vote(:yes))
  expect node.on_reply(3, :vote(:no))
    == [:up(1, :vote(:no)), :down(2, :outcome(:abort)), :down(3, :outcome(:abort))]
  expect node.books == :ended(:abort)
}

test "a crash before the vote aborts, and the missing record says so" {
  var node = polling([wages])
  node.crash()
  expect node.books == :ended(:abort)
  expect node.on_request(:prepare) == [:up(1, :vote(:no))]
  expect node.on_reply(2, :inquiry) == [:down(2, :outcome(:abort))]
}

test "a system in doubt can't give up, and presumes nothing, even after a crash" {
  var node = in_doubt()
  node.crash()
  expect node.give_up() == [] and node.books == :pending
  expect node.on_reply(2, :inquiry) == []
  expect node.retry() == [:up(1, :inquiry)]
}

test "the decision record is kept until every participant has committed" {
  var node = in_doubt()
  expect node.on_request(:outcome(:commit)) == [:down(2, :outcome(:commit)), :up(1, :committed)]
  node.crash()
  expect node.retry() == [:down(2, :outcome(:commit))]
  expect node.on_reply(2, :inquiry) == [:down(2, :outcome(:commit))]
  _ = node.on_reply(2, :committed)
  expect node.phase == :no_record
  expect node.on_request(:outcome(:abort)) == [] and node.books == :ended(:commit)
}

test "the root commits on the last vote" {
  var node = Node.new(root, Set.of([1]), [])
  _ = node.on_request(:prepare)
  expect node.on_reply(1, :vote(:yes)) == [:down(1, :outcome(:commit))]
  expect node.books == :ended(:commit)
}

test "a forced system passes on the override, and still asks for the outcome" {
  var node = in_doubt()
  forced = Message.down(2, :forced(Override { decision: :abort, at: 1 }))
  expect node.force(:abort) == [forced]
  node.crash()
  expect node.books == :ended(:abort)
  expect node.on_reply(2, :inquiry) == [forced]
  expect node.retry() == [:up(1, :inquiry)]
}

test "a forced system passes on the real outcome, and keeps its own books" {
  var node = in_doubt()
  _ = node.force(:abort)
  expect node.on_request(:outcome(:commit)).has(:down(2, :outcome(:commit)))
  expect node.books == :ended(:abort)
}

test "only a stuck system can be forced, and only once" {
  var early = polling([wages]), late = in_doubt(), twice = in_doubt()
  expect early.force(:commit) == [] and early.books == :pending
  _ = late.on_request(:outcome(:abort))
  expect late.force(:commit) == [] and late.books == :ended(:abort)
  _ = twice.force(:commit)
  expect twice.force(:abort) == []
  expect twice.on_request(:forced(Override { decision: :abort, at: 9 })) == []
  expect twice.books == :ended(:commit)
}

fn report_about(system: SystemId, decision: Decision) -> Report {
  Report { system, override: Override { decision, at: 1 }, postings: Frozen.of([wages]) }
}

test "a wrong override is reported until the parent confirms it, and a right one isn't" {
  (forced, outcome) = (each(Decision.all), each(Decision.all))
  var node = in_doubt()
  _ = node.force(forced)
  report = Message.up(1, :report(report_about(1, forced)))
  expect node.on_request(:outcome(outcome)).has(report) == (forced != outcome)
  _ = node.on_reply(2, :committed)
  node.crash()
  node.clear(1)
  expect node.retry() == if forced != outcome { [report] } else { [] }
  _ = node.on_request(:receipt(1))
  expect node.is_settled() and node.retry() == []
}

test "a system that has no record of the run still carries a report up" {
  var node = polling([])
  node.crash()
  report = report_about(2, :commit)
  expect node.on_reply(2, :report(report)) == [:up(1, :report(report)), :down(2, :receipt(2))]
  expect node.on_reply(2, :report(report)) == [:down(2, :receipt(2))]
  expect not node.is_settled()
}

test "the root keeps a report until it's cleared, and a late copy doesn't bring it back" {
  var node = Node.new(root, Set.of([1]), [])
  node.clear(1)  // Clearing ahead of time mustn't swallow the report.
  _ = node.on_reply(1, :report(report_about(1, :commit)))
  _ = node.on_reply(1, :report(report_about(2, :commit)))
  node.crash()
  expect node.open_reports == Set.of([1, 2])
  node.clear(1)
  node.crash()
  expect node.on_reply(1, :report(report_about(1, :commit))) == [:down(1, :receipt(1))]
  expect node.open_reports == Set.of([2])
}

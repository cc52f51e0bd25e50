// The rules that each system follows: two-phase commit over a tree, with presumed abort.
//
// A node sees only its own state. `handle` takes one input and returns the messages to send,
// so whatever it saves is saved before they leave. A crash in between looks like their loss.
import ./invariants { can_receive, is_consistent, may_become, may_send }
import ./messages { Decision, Message, Override, Reply, Report, Request, Vote }
import ./payroll { Posting, SystemId, root }
import ./progress { answer_to, is_waiting_for, next_question, work_left }

pub type Phase =
  | working      // it hasn't been asked to prepare
  | polling      // it's waiting for its children's votes
  | dropped_out  // it voted `unchanged`
  | in_doubt     // on disk: it voted `yes`, and hasn't heard the outcome
  | committing   // on disk: the decision record, kept until every participant has committed
  | no_record    // it aborted, crashed before voting, or finished committing

// What became of a system's own postings. This is the payroll data and not a decision record, so
// no other system is ever answered from it.
pub type Books = pending | untouched | ended(Decision)

// What can happen at one system, apart from a message's arrival.
pub type Event = start | retry | give_up | crash | force(Decision) | clear(SystemId)

pub type Input = request(Request) | reply(child: SystemId, Reply) | event(Event)

pub type Node {
  pub readonly id: SystemId,
  pub readonly postings: Frozen<List<Posting>>,
  pub readonly books: Books = :pending,
  pub readonly phase: Phase = :working,
  // The children that haven't voted yet.
  pub readonly awaited: Set<SystemId>,
  // The children that voted `yes`, and may not know the outcome. They're part of the disk's record.
  pub readonly participants: Set<SystemId> = Set(),
  // On disk: the forced decision that the books followed in place of the outcome.
  pub readonly override: Override? = none,
  // On disk: every report from this branch that has got this far, by the system that it's about.
  // They have their own messages and receipts, because nobody acknowledges an abort.
  pub readonly reports: Map<SystemId, Report> = Map(),
  // On disk: the reports that the parent has yet to confirm, or at the root, that nobody has
  // cleared. A closed report stays in `reports`, so that a late copy can't open it again.
  pub readonly open_reports: Set<SystemId> = Set(),
  // Only for proofs, since a system forgets these: whether it voted `yes`, and how the run ended.
  pub readonly has_promised: ProofOnly<Bool> = proof_only(false),
  pub readonly outcome: ProofOnly<Decision?> = proof_only(none),
}

pub fn Node.new(id: SystemId, take children: Set<SystemId>, take postings: List<Posting>) -> Node {
  Node { id, postings: Frozen.of(postings), awaited: children }
}

// Until it votes, a system is free to abort on its own. The root's vote is the outcome.
pub fn Node.has_voted(self) -> Bool { @phase is not (:working | :polling) }

// Its postings are locked until it hears the outcome, or an operator forces one.
pub fn Node.is_stuck(self) -> Bool { @phase is :in_doubt and @override is none }

// It has nothing left to ask or to tell another system.
pub fn Node.is_settled(self) -> Bool {
  @phase is (:dropped_out | :no_record) and (@id == root or @open_reports.is_empty())
}

pub fn Node.handle(edit self, input: Input) -> List<Message> {
  proved require is_consistent(self) and can_receive(self, input)
  claim is_consistent(self)
  claim may_become(old self, self, input)
  claim every message in result { may_send(old self, self, input, message) }

  // It never goes in circles, ignores what it's waiting for, or fails to ask or to answer.
  claim work_left(self) < work_left(old self) or identical(self, old self)
  claim if is_waiting_for(old self, input) { work_left(self) < work_left(old self) }
  claim if answer_to(old self, input) is some(answer) { result.has(answer) }
  claim if input == :event(:retry) and next_question(self) is some(question) {
    result.has(question)
  }

  // If it gives up or crashes before it has voted, it aborts.
  claim if input == :event(:give_up) { @has_voted() }
  claim if input is :event(:give_up | :crash) and not (old self).has_voted() {
    @books == :ended(:abort)
  }

  // A stuck system follows its parent's override. It passes any override on to each child that
  // voted `yes`, and again when one asks, until it knows the outcome.
  claim if input is :request(:forced(override)) and (old self).is_stuck() { @override == override }
  claim if @override is some(override) and (old self).is_stuck() {
    every child in old @participants { result.has(:down(child, :forced(override))) }
  }

  claim if input is :reply(child, :inquiry) and @override is some(override) and @outcome is none {
    result.has(:down(child, :forced(override)))
  }

  match input {
    :request(request) => return @on_request(request)
    :reply(child, reply) => return @on_reply(child, reply)
    :event(:start) => if @id == root { return @on_prepare() }
    :event(:retry) => return @retry()
    :event(:give_up) => return @give_up()
    :event(:force(decision)) => return @force(decision)
    :event(:crash) => @crash()
    :event(:clear(system)) => @clear(system)
  }

  []
}

fn Node.on_request(edit self, request: Request) -> List<Message> {
  match request {
    :prepare => @on_prepare()
    :outcome(:commit) => @on_commit()
    :outcome(:abort) => @on_abort()
    :forced(override) => @follow(override)
    :receipt(system) => @on_receipt(system)
  }
}

fn Node.on_reply(edit self, child: SystemId, reply: Reply) -> List<Message> {
  match reply {
    :vote(vote) => @on_vote(child, vote)
    :inquiry => @answer_inquiry(child)
    :committed => @on_committed(child)
    :report(report) => @keep(report) + [:down(child, :receipt(report.system))]
  }
}

// Sends again whatever hasn't been answered. A timer calls this.
fn Node.retry(self) -> List<Message> {
  unanswered: List<Message> = match @phase {
    :polling => to_each(@awaited, :prepare)
    :in_doubt => [:up(@id, :inquiry)]
    :committing => to_each(@participants, :outcome(:commit))
    :working | :dropped_out | :no_record => []
  }

  if @id == root { return unanswered }
  unanswered + @open_reports.map(system => Message.up(@id, :report(@reports[system])))
}

// Aborts if it's still free to, because it rejects the run or has waited too long.
fn Node.give_up(edit self) -> List<Message> {
  if @has_voted() { return [] }
  refusal: List<Message> = if @phase is :polling and @id != root { @vote(:no) } else { [] }
  refusal + @abort()
}

// An operator's override. It does nothing unless the system is stuck.
fn Node.force(edit self, decision: Decision) -> List<Message> {
  @follow(Override { decision, at: @id })
}

// An operator clears the report about one system. Only the root's reports can be cleared.
fn Node.clear(edit self, system: SystemId) {
  if @id == root { @open_reports.swap_remove(system) }
}

// Loses all that isn't on disk. Postings that weren't prepared are rolled back.
fn Node.crash(edit self) {
  match @phase {
    :working | :polling => _ = @abort()
    :dropped_out => @phase = :no_record
    :in_doubt | :committing | :no_record => {}
  }
}

fn Node.on_prepare(edit self) -> List<Message> {
  match @phase {
    :working => {
      @phase = :polling
      if @awaited.is_empty() { @finish_polling() } else { to_each(@awaited, :prepare) }
    }
    :polling | :committing => []
    :dropped_out => @vote(:unchanged)
    :in_doubt => @vote(:yes)
    :no_record => if @id == root { [] } else { @vote(:no) }
  }
}

fn Node.on_vote(edit self, child: SystemId, vote: Vote) -> List<Message> {
  if @phase is not :polling or not @awaited.has(child) { return [] }
  match vote {
    :no => return @give_up()
    :yes => @participants.add(child)
    :unchanged => {}
  }

  @awaited.swap_remove(child)
  if @awaited.is_empty() { @finish_polling() } else { [] }
}

// Every child has voted, and none said no.
fn Node.finish_polling(edit self) -> List<Message> {
  if @id == root { return @commit() }
  if @postings.value.is_empty() and @participants.is_empty() {
    @phase = :dropped_out
    @books = :untouched
    return @vote(:unchanged)
  }

  @phase = :in_doubt
  @has_promised = proof_only(true)
  @vote(:yes)
}

fn Node.on_commit(edit self) -> List<Message> {
  match @phase {
    :in_doubt => @commit() + [:up(@id, :committed)]
    :committing | :no_record => [:up(@id, :committed)]
    :working | :polling | :dropped_out => []
  }
}

// A system that has committed can hear "abort" too: it's the answer to an old inquiry that reached
// its parent after the decision record was removed.
fn Node.on_abort(edit self) -> List<Message> {
  match @phase {
    :working | :polling | :in_doubt => @abort()
    :dropped_out | :committing | :no_record => []
  }
}

fn Node.on_committed(edit self, child: SystemId) -> List<Message> {
  if @phase is :committing {
    @participants.swap_remove(child)
    if @participants.is_empty() { @phase = :no_record }
  }

  []
}

fn Node.on_receipt(edit self, system: SystemId) -> List<Message> {
  if @id != root { @open_reports.swap_remove(system) }
  []
}

fn Node.answer_inquiry(self, child: SystemId) -> List<Message> {
  match @phase {
    :committing => [:down(child, :outcome(:commit))]
    :no_record => [:down(child, :outcome(:abort))]  // A missing decision record means abort.
    :in_doubt => if @override is some(override) { [:down(child, :forced(override))] } else { [] }
    :working | :polling | :dropped_out => []
  }
}

// The books end here, but the system stays in doubt. It still has to learn the outcome, both to
// compare it with the override and to pass it on.
fn Node.follow(edit self, override: Override) -> List<Message> {
  if not @is_stuck() { return [] }
  @override = override
  @books = :ended(override.decision)
  to_each(@participants, :forced(override))
}

fn Node.commit(edit self) -> List<Message> {
  report = @learn(:commit)
  @phase = if @participants.is_empty() { :no_record } else { :committing }
  to_each(@participants, :outcome(:commit)) + report
}

// An abort isn't recorded or acknowledged. A child that misses it gets the same answer by asking.
fn Node.abort(edit self) -> List<Message> {
  notices = to_each(@participants, :outcome(:abort)) + to_each(@awaited, :outcome(:abort))
  report = @learn(:abort)
  @phase = :no_record
  @awaited.clear()
  @participants.clear()
  notices + report
}

// Books that were forced stay as they are, since the money has already moved.
fn Node.learn(edit self, outcome: Decision) -> List<Message> {
  @outcome = proof_only(outcome)
  override = @override else {
    @books = :ended(outcome)
    return []
  }

  if override.decision == outcome { return [] }
  @keep(Report { system: @id, override, postings: @postings })
}

// Saves a report that's new, and sends it on up.
fn Node.keep(edit self, report: Report) -> List<Message> {
  if @reports.has(report.system) { return [] }
  @reports[report.system] = report
  @open_reports.add(report.system)
  if @id == root { [] } else { [:up(@id, :report(report))] }
}

fn Node.vote(self, vote: Vote) -> List<Message> { [:up(@id, :vote(vote))] }

fn to_each(children: Set<SystemId>, request: Request) -> List<Message> {
  claim every message in result {
    message is :down(child, sent) and children.has(child) and sent == request
  }

  children.map(child => Message.down(child, request))
}

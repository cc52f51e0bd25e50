// Plays a scenario on a cluster. It adds what the rules know nothing about: a clock, links that are
// cut and systems that are down. A message takes one tick to cross a link.
import random
import ./cluster { Cluster, Fate, Packet, has_vetoed }
import ./invariants { is_genuine }
import ./messages { Message }
import ./payroll { SystemId, Tree, root }
import ./progress {
  has_advanced, has_answer, has_asked, has_delivered, has_question, have_all_voted, total_work,
}
import ./scenario { Action, Fault, Percent, Scenario, Step }
import ./summary

const ticks_between_retries = 5

// How long systems wait for votes, on top of a round trip to the deepest one.
const spare_voting_ticks = 60

pub type Simulation {
  pub readonly cluster: Cluster,
  pub readonly transcript: List<Text> = [],
  is_after_report: Bool = false,  // a blank line has to follow
  now: Int = 0,
  voting_deadline: Int,
  down: Set<SystemId> = Set(),
  cut_off: Set<SystemId> = Set(),  // the children whose link to their parent is cut
  faults: Map<Fault, Percent> = Map(),
  rng: random.Rng,
  is_traced: Bool,
}
  claim every method { @cluster.tree == (old @cluster).tree }
  claim every method { @voting_deadline == old @voting_deadline }
  claim every method { not have_all_voted(old @cluster) or have_all_voted(@cluster) }

// From the deadline on, every system has voted or aborted.
spec fn keeps_deadline(simulation: Simulation) -> Bool {
  simulation.now >= 0
    and simulation.voting_deadline > 1
    and (simulation.now < simulation.voting_deadline or have_all_voted(simulation.cluster))
}

spec fn has_contact(simulation: Simulation) -> Bool {
  simulation.down.is_empty() and simulation.cut_off.is_empty() and simulation.faults.is_empty()
}

// With contact, the most ticks that can pass before an unsettled run gets some work done: the next
// retry sends a question, and the question and its answer take a tick each.
spec fn ticks_to_progress(simulation: Simulation) -> Int {
  if has_answer(simulation.cluster) { return 1 }
  if has_question(simulation.cluster) { return 2 }
  2 + ticks_between_retries - simulation.now % ticks_between_retries
}

spec fn ends_with_summary(simulation: Simulation) -> Bool {
  if summary.lines(simulation.cluster) returns lines {
    start = simulation.transcript.size - lines.size
    start >= 0 and simulation.transcript[start..] == lines
  }
}

// The same scenario and seed always play out the same way.
pub fn play(scenario: Scenario, seed: Int, is_traced: Bool = false) -> Simulation {
  claim result.cluster.tree == scenario.tree
  claim result.voting_deadline >= 60
  claim ends_with_summary(result)

  // Each step is played once, in order, and nothing else happens to any system.
  claim Simulation.take_step.calls.size == scenario.steps.size
  claim before Simulation.take_step(_, step) {
    scenario.steps.get(Simulation.take_step.calls.size) == step
  }

  claim never uses Cluster.apply except [Simulation.take_step]
  claim never uses Cluster.move_oldest except [Simulation.take_step]

  var simulation = Simulation {
    cluster: Cluster.new(scenario.tree),
    voting_deadline: 2 * height_of(scenario.tree) + spare_voting_ticks,
    rng: random.new(seed),
    is_traced,
  }

  for done, step in scenario.steps {
    invariant if done > 0 and scenario.steps[done - 1] is :report { ends_with_summary(simulation) }

    simulation.take_step(step)
  }

  if scenario.steps.last() != Step.report { simulation.report() }
  simulation
}

fn height_of(tree: Tree) -> Int {
  claim result >= 0

  var depths = List<Int>()
  for system in tree.systems {
    depths.push(if system.parent is some(parent) { depths[parent] + 1 } else { 0 })
  }

  depths.max() else panic("a tree has a root")
}

fn Simulation.take_step(edit self, step: Step) {
  proved require keeps_deadline(self)
  claim keeps_deadline(self)
  claim terminates
  claim if step is :report { ends_with_summary(self) }

  // The simulator forces or crashes a system, or clears a report, only where the scenario says so.
  claim before Cluster.apply(_, id, event) {
    match event {
      :force(decision) => step == :act(id, :force(decision)) or step is :storm(_)
      :clear(system) => step == :act(system, :clear)
      :crash => step == :act(id, :crash) or step is :storm(_)
      :start | :retry | :give_up => true
    }
  }

  // A system gives up only where it says so too, or in the step that reaches the deadline.
  claim every Cluster.apply(_, id, event) returned _ {
    event != :give_up or step == :act(id, :reject) or old @now < @voting_deadline <= @now
  }

  // An operator is obeyed at any system that's up.
  claim if step is :act(id, :force(decision))
      and (old @cluster).nodes.get(id)?.is_stuck() == true
      and not (old @down).has(id) {
    @cluster.nodes[id].books == :ended(decision)
  }

  claim if step is :act(id, :clear) and not (old @down).has(root) {
    not @cluster.nodes[root].open_reports.has(id)
  }

  // So is a system that rejects the run before it has voted, and a crash then does the same.
  claim if step is :act(id, :reject | :crash)
      and (old @cluster).nodes.get(id)?.has_voted() == false
      and not (old @down).has(id) {
    has_vetoed(@cluster, id)
  }

  match step {
    :act(id, action) => @act(id, action)
    :wait(ticks) => for _ in 0..ticks { @tick() }
    // At the voting deadline, every system that hasn't voted aborts.
    :wait_for(id) => while not @cluster.nodes[id].has_voted() {
      decreases @voting_deadline - @now

      @tick()
    }
    :set_fault(fault, percent) => {
      @log("the network will {fault} {percent}% of messages")
      @faults[fault] = percent
    }
    :storm(ticks) => for _ in 0..ticks {
      @tick()
      @disturb()
    }
    :recover => @recover()
    :report => @report()
  }
}

fn Simulation.act(edit self, id: SystemId, action: Action) {
  name = @cluster.name_of(id)
  if @obstacle(id, action) is some(reason) {
    verb = if action is :force(_) { "force" } else { "{action}" }
    @log("'{verb} {name}' does nothing: {reason}")
    return
  }

  @log(describe(action, name))
  match action {
    :cut => @cut_off.add(id)
    :reconnect => @cut_off.swap_remove(id)
    :crash => {
      @down.add(id)
      @cluster.apply(id, :crash)
    }
    :restart => @down.swap_remove(id)
    :reject => @cluster.apply(id, :give_up)
    :force(decision) => @cluster.apply(id, :force(decision))
    :clear => @cluster.apply(root, :clear(id))
  }
}

// Why an action can't be taken now, if it can't.
fn Simulation.obstacle(self, id: SystemId, action: Action) -> Text? {
  node = @cluster.nodes[id]
  match action {
    :cut if @cut_off.has(id) => "its link is already cut"
    :reconnect if not @cut_off.has(id) => "its link isn't cut"
    :restart if not @down.has(id) => "it isn't down"
    :crash | :reject | :force(_) if @down.has(id) => "it's down"
    :reject if node.books == :ended(:abort) => "it has already aborted"
    :reject if node.has_voted() => "it has already voted"
    :force(_) if not node.is_stuck() => "it isn't stuck ({summary.state_of(@cluster, node)})"
    :clear if @down.has(root) => "the root is down"
    :clear if not @cluster.nodes[root].open_reports.has(id) => "the root has no open report on it"
    else => none
  }
}

fn describe(action: Action, name: Str) -> Text {
  match action {
    :cut => "{name} is cut off from its parent"
    :reconnect => "{name} is reconnected"
    :crash => "{name} crashes"
    :restart => "{name} restarts"
    :reject => "{name} rejects the run"
    :force(decision) => "an operator forces {decision} at {name}"
    :clear => "an operator clears the report on {name}"
  }
}

// Now and then takes a random action on each system. Outages are short, and crashes mostly hit
// systems that have voted, since otherwise nearly every run would abort before anything was stuck.
fn Simulation.disturb(edit self) {
  for id in 0..@cluster.nodes.size {
    has_voted = @cluster.nodes[id].has_voted()
    action: Action = match @rng.below(200) {
      0..=9 => :force(:commit)
      10..=19 => :force(:abort)
      20..=23 if id != root => :cut
      24..=27 if has_voted => :crash
      28 => :crash
      29..=58 => :reconnect
      59..=88 => :restart
      else => continue
    }

    if @obstacle(id, action) is none { @act(id, action) }
  }
}

fn Simulation.recover(edit self) {
  proved require keeps_deadline(self)
  claim keeps_deadline(self)

  // Whatever has gone before, the run settles once contact returns.
  claim terminates
  claim never panics except [clock_overflows]
  claim @cluster.is_settled()

  @log("contact returns everywhere")
  @down.clear()
  @cut_off.clear()
  @faults.clear()
  while not @cluster.is_settled() {
    // Contact lasts, so first the deadline passes, and then the work that's left runs out.
    invariant keeps_deadline(self) and has_contact(self)
    decreases (max(@voting_deadline - @now, 0), total_work(@cluster.nodes), ticks_to_progress(self))

    proof progress.work_is_finite(@cluster)
    @tick()
  }

  @log("the run has settled")
}

fn Simulation.tick(edit self) {
  proved require keeps_deadline(self)
  claim keeps_deadline(self) and @now == old @now + 1

  // With contact, and after the deadline, each tick gets some work done or brings that nearer.
  claim if has_contact(old self)
      and old @now >= @voting_deadline
      and not (old @cluster).is_settled() {
    has_advanced(old @cluster, @cluster)
      or (total_work(@cluster.nodes) == total_work((old @cluster).nodes)
        and ticks_to_progress(self) < ticks_to_progress(old self))
  }

  @now = @now.checked_add(1) else clock_overflows()
  @move_messages()
  if @now == 1 { @cluster.apply(root, :start) }
  if @now == @voting_deadline { @end_voting() }
  if @now % ticks_between_retries == 0 { @retry() }
  proof progress.has_no_deadlock(@cluster)
}

fn clock_overflows() -> never { panic("the run has lasted 2^63 ticks") }

// Moves each message that was in flight as the tick began.
fn Simulation.move_messages(edit self) {
  claim if has_contact(old self) {
    has_delivered(old @cluster, @cluster, (old @cluster).in_flight.size)
  }

  // Nothing can move, and the retries are piling up, so don't go through them on every tick.
  if @faults.get(:delay) == 100 and not @is_traced { return }
  for moved in 0..@cluster.in_flight.size {
    invariant if has_contact(old self) {
      has_contact(self) and has_delivered(old @cluster, @cluster, moved)
    }

    packet = @cluster.in_flight.first() else panic("each move takes only one message")
    fate = @choose_fate(packet)
    if @is_traced { @log(@describe_move(packet.message, fate)) }
    spec before = @cluster
    @cluster.move_oldest(fate)
    proof if has_contact(old self) {
      progress.deliveries_add_up(old @cluster, before, @cluster, moved)
    }
  }
}

fn Simulation.retry(edit self) {
  claim has_delivered(old @cluster, @cluster, 0)
  claim if has_contact(old self) and not has_advanced(old @cluster, @cluster) {
    every id in 0..@cluster.nodes.size { has_asked(@cluster, id) }
  }

  for id in 0..@cluster.nodes.size {
    invariant has_delivered(old @cluster, @cluster, 0)
    invariant if has_contact(old self) and not has_advanced(old @cluster, @cluster) {
      every done in 0..id { has_asked(@cluster, done) }
    }

    if not @down.has(id) { @cluster.apply(id, :retry) }
  }
}

fn Simulation.choose_fate(edit self, packet: Packet) -> Fate {
  proved require is_genuine(@cluster.tree, @cluster.nodes, packet.message)
  claim never panics

  (:down(child, _) | :up(child, _)) = packet.message
  (_, receiver) = @cluster.ends_of(packet.message)
  if @strikes(:delay) { return :delay }
  if @cut_off.has(child) or @down.has(receiver) or @strikes(:lose) { return :lose }

  // Copies of copies, and the answers to them, could multiply without end.
  if not packet.is_copy and @strikes(:duplicate) { :duplicate } else { :deliver }
}

// A certain fault draws no number, so a run is the same whether or not held messages are skipped.
fn Simulation.strikes(edit self, fault: Fault) -> Bool {
  percent = @faults.get(fault) else return false
  percent == 100 or @rng.below(100) < percent
}

fn Simulation.describe_move(self, message: Message, fate: Fate) -> Text {
  proved require is_genuine(@cluster.tree, @cluster.nodes, message)
  claim never panics

  (sender, receiver) = @cluster.ends_of(message)
  words: Text = match message {
    :down(_, :prepare) => "prepare"
    :down(_, :outcome(decision)) => "{decision}"
    :down(_, :forced(override)) => "{override.decision} forced at {@cluster.name_of(override.at)}"
    :down(_, :receipt(system)) => "receipt for the report on {@cluster.name_of(system)}"
    :up(_, :vote(vote)) => "vote {vote}"
    :up(_, :inquiry) => "what's the outcome?"
    :up(_, :committed) => "commit received"
    :up(_, :report(report)) => "report on {@cluster.name_of(report.system)}"
  }

  "  {@cluster.name_of(sender)} -> {@cluster.name_of(receiver)}: {words}{remark(fate)}"
}

table remark(fate: Fate) -> Str {
  :deliver   => ""
  :duplicate => " (duplicated)"
  :delay     => " (delayed)"
  :lose      => " (lost)"
}

fn Simulation.end_voting(edit self) {
  claim have_all_voted(@cluster)

  for id in 0..@cluster.nodes.size {
    if @cluster.nodes[id].has_voted() { continue }
    @log("{@cluster.name_of(id)} times out and aborts")
    @cluster.apply(id, :give_up)
  }
}

fn Simulation.report(edit self) {
  claim ends_with_summary(self)

  if not @transcript.is_empty() { @transcript.push("") }
  @transcript.append(summary.lines(@cluster))
  @is_after_report = true
}

fn Simulation.log(edit self, event: Str) {
  if replace(edit @is_after_report, false) { @transcript.push("") }
  @transcript.push("tick {@now}: {event}")
}

// Why a run can't go on for ever: every change to a system uses up some of a finite amount of work,
// and a system that isn't settled keeps asking a question whose answer will change it. None of this
// is built into the program.
import ./messages { Message }
import ./node { Input, Node, Phase }
import ./payroll { root }

// One system

spec fn steps_left(phase: Phase) -> Int {
  match phase {
    :working => 5
    :polling => 4
    :in_doubt => 3
    :committing => 2
    :dropped_out => 1
    :no_record => 0
  }
}

// An awaited child counts twice, since it may become a participant. A report takes two off as it's
// saved, and puts one back until it's closed.
pub spec fn work_left(node: Node) -> Int {
  steps_left(node.phase)
    + (if node.override is none { 1 } else { 0 })
    + 2 * node.awaited.size
    + node.participants.size
    + node.open_reports.size
    - 2 * node.reports.size
}

// What a system that has voted still has to ask, or the first such thing if there are several.
pub spec fn next_question(node: Node) -> Message? {
  if node.phase is :in_doubt { return :up(node.id, :inquiry) }
  if node.phase is :committing {
    return :down(try node.participants.keys().first(), :outcome(:commit))
  }

  if node.id == root { return none }
  :up(node.id, :report(try node.reports.get(try node.open_reports.keys().first())))
}

// What a system has to send back, however often it's asked.
pub spec fn answer_to(node: Node, input: Input) -> Message? {
  match input {
    :reply(child, :inquiry) if node.phase is :committing => :down(child, :outcome(:commit))
    :reply(child, :inquiry) if node.phase is :no_record => :down(child, :outcome(:abort))
    :reply(child, :report(report)) => :down(child, :receipt(report.system))
    :request(:outcome(:commit)) if node.phase is :in_doubt | :committing | :no_record =>
      :up(node.id, :committed)
    else => none
  }
}

pub spec fn is_waiting_for(node: Node, input: Input) -> Bool {
  match input {
    :request(:outcome(_)) => node.phase is :in_doubt
    :request(:receipt(system)) => node.id != root and node.open_reports.has(system)
    :reply(child, :committed) => node.phase is :committing and node.participants.has(child)
    else => false
  }
}

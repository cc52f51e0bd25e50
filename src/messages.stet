// What the systems say to each other. Any message may be lost, late, out of order or repeated.
import ./payroll { Posting, SystemId }

pub type Decision = commit | abort

// `unchanged` means that nothing in the branch has postings, so it needn't hear the outcome.
pub type Vote = yes | no | unchanged

// An operator's decision, and the system at which it was made.
pub data Override { decision: Decision, at: SystemId }

// Says that a system's books followed an override, and that the outcome was the opposite. Each
// system reports only its own postings, since it can't know which subsystems followed it.
pub data Report { system: SystemId, override: Override, postings: Frozen<List<Posting>> }

// From a parent to its child.
pub type Request =
  | prepare
  | outcome(Decision)
  | forced(Override)   // to be followed, but never taken for the outcome
  | receipt(SystemId)  // the report about that system is on the parent's disk

// From a child to its parent.
pub type Reply =
  | vote(Vote)
  | inquiry    // asks for the outcome
  | committed  // the parent no longer has to remember the commit for this child
  | report(Report)

// Messages only travel along the tree's links, so the child names both ends.
pub type Message = down(child: SystemId, Request) | up(child: SystemId, Reply)

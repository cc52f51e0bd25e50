# Notes

## Open questions about the spec
- **Does forcing a branch force its subsystems?** We read "branch" as a system and all that's below
  it, so yes: each subsystem that is still stuck follows the forced decision when it hears of it.
  One that was forced separately, or hears the real outcome first, doesn't.
- **Where is a disagreement remembered, and who clears it?** At the root, which is where an operator
  lists and clears reports. Each system on the way up holds a report open until its parent has it.
- **Does a report outlast the command?** No. The command simulates one monthly run, and a report
  lives on a simulated system's disk, where it survives that system's crashes. The alternative is a
  file of reports, which later commands list and clear.

## Rules that must always hold
1. Unless an operator forces a decision, no system commits the run while another aborts it.
2. A run commits only if every system agreed to it, and its outcome never changes. It aborts only if
   some system crashes, rejects it or times out, and it does if that happens before the system votes.
3. A branch drops out early only if it has no postings anywhere in it. Such a branch does drop out,
   unless it aborts first, and is sent no commit. The root never drops out, since it decides.
4. Once contact returns, no system stays stuck, and every forced decision that contradicts the
   outcome is reported at the root.
5. A report lists exactly the postings that ended the wrong way, so nobody repairs a good one.
   It blames an override that was made at that system or above it, and never in another branch.
6. A report stays until someone clears it, whatever crashes, and once cleared it doesn't come back.
7. The list has each posting of an open report once, under the remedy that undoes its override, and
   its counts match. A scenario exits with 0 only if the run has settled with no report open.

## Other rules
- Unanswered messages are sent again every 5 ticks.
- Every system that hasn't voted aborts at one deadline: tick 60, plus 2 for each level that the tree
  has below its root.
- A crash before tick 1 aborts the run too, even if the system restarts at once. So can a crash of a
  system that has dropped out, if its vote hasn't arrived.
- An action that can't be taken, such as forcing a system that isn't stuck or is down, is logged
  with its reason, and the scenario goes on. An override can't be changed or taken back.
- A system that was forced the wrong way is reported even if it has no postings of its own.
- Each system's report is cleared separately, and only while it's open and the root is up. So
  clearing a country can't hide a subsystem's report that arrives later.
- A report may say that the run aborted while the root is still undecided. That happens when a
  system in between has aborted, after which the run can't commit.
- Overrides are listed in the order in which their systems were declared, and so are the systems
  under each.
- Amounts are shown as they were written, and never added up. A currency is three capital letters.
- Lines end with LF or CR LF. Any other line break inside a line, even a comment, is refused.
- A duplicated message arrives twice. Its copy may be delayed or lost, but isn't copied again.
- A delayed message waits one tick, and may then be delayed again, so `delay 100%` holds them all.
- If the reader closes the pipe, as `head` does, the command ends quietly with 141.

# Notes

## Rules that must always hold
1. Unless an operator forces a decision, no system commits the run while another aborts it.
2. A run commits only if every system agreed to it, and its outcome never changes. It aborts only if
   some system crashes, rejects it or times out, and it does if that happens before the system votes.
3. A branch drops out early only if it has no postings anywhere in it. Such a branch does drop out,
   unless it aborts first, and is sent no commit. The root never drops out, since it decides.
4. Once contact returns, no system stays stuck, and every forced decision that contradicts the
   outcome is reported at the root.
5. A report lists exactly the postings that ended the wrong way, so nobody repairs a good one.
   It blames an override that was made at that system or above it, and never in another branch.
6. A report stays until someone clears it, whatever crashes, and once cleared it doesn't come back.
7. The list has each posting of an open report once, under the remedy that undoes its override, and
   its counts match. A scenario exits with 0 only if the run has settled with no report open.
8. A repair stays open in the book until someone explicitly clears it. Then it keeps its note, and
   never opens again. Its number never changes or goes to another.
9. The book has each reported posting of a run exactly once, however often that run is played, and
   no other posting.
10. A command changes the book wholly or not at all, even if it's killed, and a refusal changes
    nothing. Commands run at once lose none of each other's changes.
11. Straight after a rename, each repair that was under the old name is under the new one, and no
    other repair has moved.
12. A rename changes no money: for each currency, the employees' nets add up to what they did before.
13. Finishing a run never rewrites what had already happened in it. The run ends up with just the
    repairs that its original scenario and seed, with the added steps, would give.
14. An unsettled run can always be finished by adding `recover` to its last accepted scenario, with
    the same seed, whatever has been cleared or renamed.
15. Any employee's name that the book accepts can be corrected, unless it's too long to be an
    argument.

## Other rules of a scenario
- Lines end with LF or CR LF. Any other line break inside a line, even a comment, is refused.
- Unanswered messages are sent again every 5 ticks.
- A delayed message waits one tick, and may then be delayed again, so `delay 100%` holds them all.
- A duplicated message arrives twice. Its copy may be delayed or lost, but isn't copied again.
- Every system that hasn't voted aborts at one deadline: tick 60, plus 2 for each level that the tree
  has below its root.
- A crash before tick 1 aborts the run too, even if the system restarts at once. So can a crash of a
  system that has dropped out, if its vote hasn't arrived.
- An action that can't be taken, such as forcing a system that isn't stuck or is down, is logged
  with its reason, and the scenario goes on.
- An override can't be changed or taken back. A stuck subsystem follows it on hearing of it, unless
  it was forced separately, or hears the real outcome first.
- A system that was forced the wrong way is reported even if it has no postings of its own.
- A report may say that the run aborted while the root is still undecided. That happens when a
  system in between has aborted, after which the run can't commit.
- A report can be cleared only while it's open and the root is up. Clearing a country's can't hide
  a subsystem's report that arrives later.
- Overrides are listed in the order in which their systems were declared, and so are the systems
  under each.
- Amounts are shown as they were written, and added up only in the book's nets.
- If the reader closes the pipe, as `head` does, the command ends quietly with 141.

## Other rules of the book
- A replay is compared with what was entered as follows. Amounts count as they were written, so 45.5
  and 45.50 differ, but a step's number counts by its value. Employees' names count as they were
  reported, so a replay undoes no rename, and one that respells a name is refused. The order of
  postings counts only within each system. A system counts as entered only once it has repairs, and
  in a settled run it's known by its name, wherever it's declared.
- A replay that doesn't continue its run is told just the first difference: in the seed, then in the
  systems and their postings, and then in the steps, which are numbered without the `report` lines.
- What `--run` prints above the ending, and its exit code, describe that play alone. It lists
  repairs that the book has cleared, and exits with 3 if it stops early, even if the run once settled.
- The book is saved before anything is printed, so the change stands even if the output is lost. If
  it can't be saved, only the reason is printed. If the disk fails as the save is being confirmed,
  the whole change may be there despite the exit code of 101. It's safe to give the command again.
- A book that can't be read, or in which any byte has changed, is refused. `--run` doesn't create a
  missing folder, so a book there can't be saved.
- `--clear` takes only digits, commas and dashes. Its refusal names one number or range at fault.

## Other rules of names and notes
- A run's name can't have any Unicode space, and a note or `--to` can't have any kind of line break.
  Only ASCII spaces and tabs part the words of an employee's name, so a `#` that's joined to a
  no-break space isn't a word by itself. Other control characters in a name or a note, even a note's
  tabs, are kept, but shown as U+FFFD.
- An older book, or a replay of one of its runs, can have a NUL in a name. U+FFFD stands for it in
  `--rename`'s OLD, unless some repair is under exactly that name.
- Any other mistake in a scenario is reported before a bad employee's name, even on a later line.

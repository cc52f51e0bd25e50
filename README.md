# forced-commit

A tree of payroll systems commits a monthly run together, by two-phase commit with presumed abort.
An operator may force a stuck branch either way. This command simulates failures and overrides, and
lists the employee postings that need repair where an override contradicted the real outcome.

    stet build
    tmp/main examples/forced-commit.txt
    tmp/main examples/storm.txt --seed 3 --trace

In the first, France is cut off after it has voted, and pays out, but Germany has rejected the run.
After a log of events, it prints:

    Outcome: aborted
      hq          aborted
      france      committed, as forced at france
      fr-pension  committed, as forced at france
      fr-tax      dropped out
      germany     aborted
      luxembourg  dropped out

    An operator forced commit at france, but the run aborted. Reverse these postings:
      france      Amélie Roux  3100.00  EUR
      fr-pension  Amélie Roux   248.00  EUR

    Postings to repair: 2. Open reports: 2. Cleared: 0.

With no file, it reads standard input. `--seed` chooses the random faults, and `--trace` prints
every message. It exits with 0 if no report is open, 1 if one is, 2 for bad input, 3 if the run
hasn't settled, so that the list may be incomplete, and 101 if its output couldn't be written.

## Scenarios
A scenario has one line for each system and posting, and then one for each step. A line that begins
with `#` is a comment. The run starts at tick 1, and time passes only in `wait`, `storm` and
`recover`. Most scenarios end with `recover`.

| Line | Meaning |
|-|-|
| `system hq` | The root. It comes first. |
| `system france under hq` | A subsystem of one that's declared above. |
| `post france 3100.00 EUR Amélie Roux` | A posting: its system, amount, currency and employee. |
| `wait 10` | Lets ten ticks pass. A message takes one to cross a link. |
| `wait for france` | Waits until it has voted or aborted, or for the root, until it has decided. |
| `cut france`, `reconnect france` | Breaks or mends the link to its parent. |
| `crash france`, `restart france` | Stops it, losing all that isn't on its disk, or starts it again. |
| `reject france` | It refuses the run, if it hasn't voted yet. |
| `force france commit`, `force france abort` | An operator overrides a stuck system, and its stuck subsystems follow. |
| `lose 10%`, `delay 20%`, `duplicate 5%` | What the network does to messages from now on. Delays reorder them. |
| `storm 30` | Thirty ticks of random crashes, cuts and overrides. |
| `recover` | Ends every fault, and waits until the run has settled. |
| `clear france` | An operator clears the root's report on this one system. |
| `report` | Prints where things stand, as the end of a scenario does. |

A comment needs a line of its own. A posting is refused if its employee has `#` as a word by itself,
or a NUL. `Luc Martin #4711` is a name, and a no-break space is part of one. A dot is always the
decimal point, and any three capitals are a currency. So `3.100 EUR` is 3.1, and if the currency is
left out before `LEE Min Ho`, it's `LEE`.

Very long waits take time, and under `delay 100%` much memory: 10,000 ticks over 10,000 waiting
systems take about 3 GB.

## The repair book
A book keeps the repairs from month to month. `--book FILE` takes exactly one of these:

| Option | What it does | Exit code |
|-|-|-|
| `--run NAME` | Plays a scenario as above, and enters each reported posting as a numbered repair. It creates a missing book. | As without a book |
| `--list` | Shows the open repairs by employee, with a net for each currency: amounts to make, less amounts to reverse. | 3 if a run hasn't settled, else 1 if a repair is open, else 0 |
| `--clear 1,4-6 --note TEXT` | Clears those repairs, or none if any of them isn't open. The note is one line. For one like `-paid`, write `--note=-paid`. | 0 |
| `--history` | Shows the cleared repairs, with their notes. | 0 |
| `--rename OLD --to NEW` | Corrects an employee's name: each repair that's now under OLD, open or cleared, goes under NEW. | 0 |

    tmp/main --book repairs.book --run 2027-01 examples/january.txt
    tmp/main --book repairs.book --run 2027-02 examples/february.txt
    tmp/main --book repairs.book --clear 1,4-7 --note 'Journal 88, March payslip'
    tmp/main --book repairs.book --list

The last of those prints:

    Luc Martin
      2  2027-01  france  reverse   45.5  EUR  forced at france
      3  2027-01  france  reverse   45.5  EUR  forced at france
      8  2027-02  swiss   make     0.125  EUR  forced at swiss
      Net: -90.875 EUR

    Run 2027-02 hasn't settled, so more may come.
    Book: 3 open, 5 cleared.

To finish such a run, add steps to its scenario and play it again under the same name. That adds only
the systems that are new to it. Until the run has settled, a replay has to continue the last play
that was accepted, or it's refused and told what differs:
- It has the same seed, even if nothing is random. No `--seed` means 1.
- It has the same systems in the same order, each with the same parent and the same postings in order.
- Its steps begin with all of that play's steps, so `wait 40` doesn't continue `wait 20`. Comments,
  spacing, line endings and `report` lines don't count.

Any replay is refused if an entered system's repairs would differ, or if the run had settled and
would gain some. That's all that's asked of a settled run, and of an older book's unsettled run until
a play of it is accepted. A `clear` in the scenario clears that system's open repairs.

If systems spell one employee's name in two ways, rename one spelling to the other:

    tmp/main --book repairs.book --rename 'Amelie Roux' --to 'Amélie Roux'

That prints a line such as `Repairs renamed: 3.`, and the two are then one employee, with one net for
each currency. Spaces are read as in a scenario, and otherwise whole names have to match exactly.
OLD can be any name that a repair is under. It's refused if there's none, if NEW has a line break, or
if they're the same. Repairs that are entered later, even by a replay, keep their own spelling. To play a
run again, leave the names in its scenario as they were.

A value of `--to`, `--note` or `--run` is refused if it isn't UTF-8, or has nothing but Unicode spaces,
control characters, U+200B to U+200F, U+2060 and U+FEFF. Neither that nor a `#` or a NUL in an
employee's name stops the replay of a run that's already in the book. With `--book`, an option that's
given twice is refused.

A refusal exits with 2, and changes nothing. A book that can't be saved gives 101. Commands on one
book may run at the same time. The file is binary, with a checksum, so it can't be edited by hand.
Older builds' books still work, but once this build has saved one, they refuse it.

The book has these limits:
- A mistyped run name enters the month again, since two months can be alike. Clear the copies with a
  note.
- Employees that were merged by a rename can't be parted.
- An employee's name that's too long to be an argument (128 KB on Linux) is entered, but it can't be
  typed as OLD, so it can't be corrected.
- Hard links to a book part at its next save. Symbolic links are fine.

## The protocol
src/node.stet has the rules that each system follows.
- Prepare travels down, and votes travel up. A branch with no postings votes `unchanged`, and once
  that vote arrives, it's left out. A system that votes `yes` saves that first, and is stuck until
  it hears the outcome.
- A commit is recorded until every child that voted `yes` has it. An abort isn't recorded, so a
  system with no record answers "abort".
- A forced system ends its postings, but goes on asking for the outcome. It passes the override down
  as an override, and never as the outcome.
- If the outcome turns out to differ, it saves a report of its postings. Each system sends a report
  up until its parent has saved it, even one that has forgotten the run. The root keeps it.

## What's proved
These hold for any tree, whatever order messages are delivered, lost or repeated in, and whenever
systems crash, time out or are forced. A run has *settled* once no system is waiting for a vote or the
outcome, or still has the outcome or a report to pass on.

**The protocol** (src/guarantees.stet and src/cluster.stet)
- Two systems that followed no override never end differently.
- The run commits only if every system voted for it, and aborts only if some system crashes, rejects
  it or times out. Once a system has ended, that never changes.
- A system that rejects the run, times out or crashes before it has voted aborts, and then the run
  can't commit.
- Each override that a system follows was made by an operator, at that system or above it, however
  many others there are. A system passes its override on to each subsystem that voted `yes`, which
  follows it if it's still stuck when that arrives.
- Only a branch with no postings anywhere in it drops out. Every such branch below the root does
  drop out as it votes, unless it aborts first. It's never stuck, and is sent no commit or override.
- Once the run has settled, every system that ended against the outcome has been reported at the root.
- A report has all of its system's postings and no others. That system did follow the override that
  the report names, and the run didn't end that way.
- A report stays open at the root until an operator clears it, and then it never opens again.

**The simulator** (src/simulation.stet, with the argument in src/progress.stet)
- Whatever has gone before, `recover` ends with the run settled, and can't panic short of 2^63 ticks.
  No other step can run for ever either.
- `force` takes effect at any stuck system that's up, and `clear` does if the root is up. Only
  `clear` clears a report, and only a storm forces or crashes a system that the step doesn't name.
- `reject` and `crash` abort any system that's up and hasn't voted. A system rejects the run only if
  the scenario says so. It times out only in the step that reaches the deadline, at tick 60 or later.
- A scenario that parses, with no bad employee's name, is played, each step once and in order. Nothing
  happens to a system outside those steps.

**The list** (src/repairs.stet, src/summary.stet and src/main.stet)
- Only systems that ended the wrong way are listed. Once the run has settled, all of them are, apart
  from those that were cleared.
- Each posting of a listed system has one row, under the override that its system followed. The
  heading says "Reverse" if that system committed, and "Make" if it aborted.
- The last line counts those postings, the open reports and the cleared ones, and warns if the run
  hasn't settled. The output always ends with this summary, as it stands after the last step,
  apart from what `--run` adds below it.
- After a scenario is played, the exit code is 101 if writing the output failed, or else 3 if the run
  hasn't settled. Otherwise it's 1 if some system ended the wrong way and wasn't cleared, and 0 if
  none did.
- If the book refuses a run or can't be saved, no list is printed, and the exit code is 2 or 101.

**The book** (src/book.stet, src/book_file.stet, src/plays.stet, src/repairs.stet and src/main.stet)
- No command drops or renumbers a repair of the book that it read. A cleared repair stays cleared, with
  the same note, and a settled run stays settled.
- Once a run is entered, however often, its repairs are exactly the postings of the reports that
  reached the root, each once and with its system's override. No other run's repairs change.
- When the book accepts a play of a run that's still unsettled, it keeps that play. Until the run
  settles, no command changes its seed, systems or postings, or does more to its steps than add some.
- The book refuses a replay exactly when it doesn't continue the play that's kept, an entered system's
  repairs would differ, or a settled run would gain some. No play is kept for a settled run.
- Entering a run clears just the open repairs whose reports its scenario cleared. Clearing by number
  clears just those repairs if they're all open, and otherwise changes nothing.
- A rename moves each repair that's under the old name to the new one, moves no other, and counts
  those that moved. The book refuses it exactly when the names are the same or nothing would move,
  and then stays as it was.
- A rename changes no repair's amount, currency or remedy, opens or clears none, and doesn't affect
  which replays are accepted. That the printed nets add up as before is only tested.
- Entering a run or clearing moves no repair to another name, and a new repair is under the name that
  was reported.
- A book that's encoded for saving decodes to the same book.

**Where the proofs stop**
- They take it that a system saves what one event changes all at once, that disks lose nothing, and
  that messages aren't forged or corrupted.
- They start from the scenario as it was parsed, and follow the list's rows as far as the function
  that lines them up in columns.
- Entering a run, clearing and renaming are proved as changes to a book in memory. It's only tested
  that `--run`, `--clear` and `--rename` start from the book in the file, make their own change and
  no other, use the names, numbers and note that were typed, and get the result onto the disk.
- That a run settles is proved only for the simulator's recovery, in which nothing fails and a message
  takes one tick. That a scenario's `recover` line starts that recovery is only tested.
- Apart from `recover`, the program isn't proved free of panics. Its indexes and sums are proved
  safe or checked at run time. Running out of memory isn't covered anywhere.

## What's only tested
- Reading a scenario and the options, and exiting with 2 for bad input.
- Lining up the columns, the order of the list, the table of systems and the log of events. Random
  firms are put through storms, and the printed list is compared with the scenario's own text.
- That the simulator's faults and deadline strike when they should, that a run with no faults beats
  the deadline, and how soon a run settles once contact returns.
- That a command changes the book wholly or not at all, under kills, power cuts and failing disks,
  that commands run at once lose nothing, and that a damaged book is refused.
- The order of new repairs' numbers, and what `--list`, `--history`, `--rename` and the ending show,
  including the names and the nets. Storms are stopped and replayed with renames in between, and the
  book's rows are compared with a model's.
- The exit codes of `--list`, `--clear`, `--history` and `--rename`.
- That a replay which continues a run gives just the repairs of its first scenario and seed with the
  added steps, and that adding `recover` is always accepted. Storms are replayed with random slips,
  and with renames and clears in between.
- What a refused replay is told, and that comments, spacing and `report` lines don't count.
- That any name in a book can be corrected, and that unreadable names and notes are refused.
- That older builds' books still work, whatever names they have.
- A book of 200,000 repairs. It takes 11 MB, with about 5 MB more if all are renamed, and as much again
  while their run is unsettled. A command takes under a second and about 450 MB at most.
- Size. The largest test has 10,101 systems and 200,000 postings. Each system keeps every report from
  below it, so memory grows with depth: a chain of 4,000, all forced wrongly, takes about 800 MB.

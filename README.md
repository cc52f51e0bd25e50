# forced-commit

This command shows which payroll postings need repair after an operator has forced a decision.

A firm posts each monthly run to a tree of systems, such as a head office, its countries and their
pension funds. They all have to commit the run, or all abort it. A system that loses contact after it
has voted is stuck, and an operator may force it either way. If that *override* contradicts the real
outcome, some postings have to be reversed or made by hand. The command simulates such a run from a
scenario that you write, and lists those postings. It doesn't connect to any real payroll system.

## Playing a scenario
Build the command, and give it a scenario:

    stet build
    tmp/main examples/forced-commit.txt

Here France is cut off after it has voted, and pays out, but Germany has rejected the run. After a log
of events, the command prints:

    Outcome: aborted
      hq          aborted
      france      committed, as forced at france
      fr-pension  committed, as forced at france
      fr-tax      dropped out
      germany     aborted
      luxembourg  dropped out

    An operator forced commit at france, but the run aborted. Reverse these postings:
      france      Amélie Roux  3100.00  EUR
      fr-pension  Amélie Roux   248.00  EUR

    Postings to repair: 2. Open reports: 2. Cleared: 0.

With no file, it reads standard input. `--seed` chooses a scenario's random faults, and `--trace`
prints every message:

    tmp/main examples/storm.txt --seed 3 --trace

A run has *settled* once no system is waiting for anything, or has anything left to pass on. The
command then exits with 1 if a report is open, and with 0 if none is. It exits with 3 if the run hasn't
settled, so that the list may be incomplete, with 2 for bad input, and with 101 if its output couldn't
be written.

## Writing a scenario
A scenario has one line for each system and posting, and then one for each step. A line that begins
with `#` is a comment. The run starts at tick 1, and time passes only in `wait`, `storm` and
`recover`. Most scenarios end with `recover`.

| Line | Meaning |
|-|-|
| `system hq` | The root. It comes first. |
| `system france under hq` | A subsystem of one that's declared above. |
| `post france 3100.00 EUR Amélie Roux` | A posting: its system, amount, currency and employee. |
| `wait 10` | Lets ten ticks pass. A message takes one to cross a link. |
| `wait for france` | Waits until it has voted or aborted, or for the root, until it has decided. |
| `cut france`, `reconnect france` | Breaks or mends the link to its parent. |
| `crash france`, `restart france` | Stops it, losing all that isn't on its disk, or starts it again. |
| `reject france` | It refuses the run, if it hasn't voted yet. |
| `force france commit`, `force france abort` | An operator overrides a stuck system, and its stuck subsystems follow. |
| `lose 10%`, `delay 20%`, `duplicate 5%` | What the network does to messages from now on. Delays reorder them. |
| `storm 30` | Thirty ticks of random crashes, cuts and overrides. |
| `recover` | Ends every fault, and waits until the run has settled. |
| `clear france` | An operator clears the root's report on this one system. |
| `report` | Prints where things stand, as the end of a scenario does. |

A comment needs a line of its own. A posting is refused if its employee has `#` as a word by itself,
or a NUL. `Luc Martin #4711` is a name, and a no-break space is part of one. A dot is always the
decimal point, and any three capitals are a currency. So `3.100 EUR` is 3.1, and if the currency is
left out before `LEE Min Ho`, it's `LEE`.

## The repair book
The simulated systems and their reports last only as long as the command. A book is a file that keeps
the repairs from month to month. `--book FILE` takes exactly one of these options:

| Option | What it does | Exit code |
|-|-|-|
| `--run NAME` | Plays a scenario as above, and enters each reported posting as a numbered repair. It creates a missing book. | As without a book |
| `--list` | Shows the open repairs by employee, with a net for each currency: amounts to make, less amounts to reverse. | 3 if a run hasn't settled, else 1 if a repair is open, else 0 |
| `--clear 1,4-6 --note TEXT` | Clears those repairs, or none if any of them isn't open. The note is one line. For one like `-paid`, write `--note=-paid`. | 0 |
| `--history` | Shows the cleared repairs, with their notes. | 0 |
| `--rename OLD --to NEW` | Corrects an employee's name: each repair that's now under OLD, open or cleared, goes under NEW. | 0 |

These commands enter two months in a new book, and clear five repairs:

    tmp/main --book repairs.book --run 2027-01 examples/january.txt
    tmp/main --book repairs.book --run 2027-02 examples/february.txt
    tmp/main --book repairs.book --clear 1,4-7 --note 'Journal 88, March payslip'
    tmp/main --book repairs.book --list

The last of those prints:

    Luc Martin
      2  2027-01  france  reverse   45.5  EUR  forced at france
      3  2027-01  france  reverse   45.5  EUR  forced at france
      8  2027-02  swiss   make     0.125  EUR  forced at swiss
      Net: -90.875 EUR

    Run 2027-02 hasn't settled, so more may come.
    Book: 3 open, 5 cleared.

### Finishing a run
February's scenario ends with Germany still cut off. To finish such a run, add steps to its scenario,
and play it again under the same name:

    (cat examples/february.txt; echo recover) | tmp/main --book repairs.book --run 2027-02

A replay adds only the repairs of systems that are new to its run. This one adds Germany's two, and
ends with:

    Book: 5 open, 5 cleared.

Until the run has settled, a replay has to continue the last play that was accepted, or it's refused
and told what differs:
- It has the same seed, even if nothing is random. No `--seed` means 1.
- It has the same systems in the same order, each with the same parent and the same postings in order.
- Its steps begin with all of that play's steps, so `wait 40` doesn't continue `wait 20`. Comments,
  spacing, line endings and `report` lines don't count.

Any replay is refused if an entered system's repairs would differ, or if the run had settled and
would gain some. That's all that's asked of a settled run, which stays settled. A `clear` in the
scenario clears that system's open repairs.

### Correcting a name
This puts all of Luc's repairs under his full name:

    tmp/main --book repairs.book --rename 'Luc Martin' --to 'Jean-Luc Martin'

It prints:

    Repairs renamed: 4.

    Book: 5 open, 5 cleared.

If systems spell one employee's name in two ways, rename one spelling to the other. The two are then
one employee, with one net for each currency. Spaces are read as in a scenario, and otherwise whole
names have to match exactly. A rename is refused if no repair is under OLD, or if the names are the
same. Repairs that are entered later, even by a replay, keep their own spelling. To play a run again,
leave the names in its scenario as they were.

### Refusals and saving
A refusal exits with 2, and changes nothing. A value of `--to`, `--note` or `--run` is refused if it
isn't UTF-8, or has nothing but Unicode spaces, control characters, U+200B to U+200F, U+2060 and
U+FEFF. With `--book`, an option that's given twice is refused.

If the book can't be saved, the command exits with 101. Commands on one book may run at the same time.
The file is binary, with a checksum, so it can't be edited by hand.

### Older books
An *older book* is one that an earlier version of this command wrote, before it kept each unsettled
run's last play, or before it refused the names above. Such a book still works, and its runs can be
replayed whatever names they have. If no play was kept for an unsettled run, a replay is judged only
by its repairs, until one is accepted. Once this version has saved a book, the versions that kept no
plays refuse it.

## Limits
- A mistyped run name enters the month again, since two months can be alike. Clear the copies with a
  note.
- Employees that were merged by a rename can't be parted.
- An employee's name that's too long to be an argument (128 KB on Linux) is entered, but it can't be
  typed as OLD, so it can't be corrected.
- Hard links to a book part at its next save. Symbolic links are fine.
- A book of 200,000 repairs takes 11 MB, with about 5 MB more if all are renamed, and as much again
  while their run is unsettled. A command on it takes under a second, and about 450 MB at most.
- Each system keeps every report from below it, so memory grows with depth. A chain of 4,000 systems,
  all forced wrongly, takes about 800 MB.
- Very long waits take time, and under `delay 100%` they take much memory. Waiting 10,000 ticks with
  10,000 waiting systems takes about 3 GB.

## What you can rely on
### What's proved
These hold for any tree, however messages are lost, delayed or repeated, and whenever systems crash,
time out or are forced.
- **Systems agree unless they're overridden.** Of two systems that followed no override, one never
  commits while the other aborts. A run commits only if every system voted for it.
- **The run settles once contact returns,** whatever has gone before, if nothing more fails.
- **You're never told to repair a good posting.** Only systems that ended the wrong way are listed.
  Each of their postings has one row, under the override that caused it and the right remedy.
- **Once the run has settled, no bad posting is missing,** unless its report was cleared. A scenario
  exits with 0 only if the run has settled with nothing left to repair.
- **The book has each reported posting once,** however often its run is entered under the same name.
- **The book loses no repair.** Each keeps its number, and stays open until it's cleared by that
  number or by its scenario. Then it keeps its note, and never opens again.
- **A replay can't change the repairs that were entered.** If the book has the last play of an
  unsettled run, a replay can only add steps to it.
- **A rename moves just the repairs that are under the old name,** and changes no amount, currency or
  remedy.

The proofs assume that a system saves each change all at once, that its disk loses nothing, and that
messages aren't forged or corrupted. They don't show that the command can't panic or run out of memory.

### What's only tested
The proofs start from a scenario that has already been read, and they're about the book in memory. So
these are only tested:
- Scenarios, options, names and notes are read correctly, and bad ones are refused.
- A command makes the change that was typed to the book in the file. It does so wholly or not at all,
  despite kills, power cuts and failing disks, and commands that run at once lose nothing.
- A damaged book is refused, an older book still works, and odd names can be corrected.
- The book's commands show the right rows and nets, and `--list`, `--clear`, `--history` and
  `--rename` give the right exit codes.
- Adding `recover` always finishes a run, with just the repairs that its scenario and seed give.
- The simulated faults strike when they should, and a scenario's `recover` line ends them.
- The log and the table of systems are right, and the lists are ordered and lined up properly.

The largest test has 10,101 systems and 200,000 postings.

## For programmers
The protocol is two-phase commit with presumed abort. src/node.stet has the rules that each system
follows, and src/guarantees.stet says what's proved of them.
- Prepare travels down, and votes travel up. A branch with no postings votes `unchanged`, and once
  that vote arrives, it's left out. A system that votes `yes` saves that first, and is stuck until
  it hears the outcome.
- A commit is recorded until every child that voted `yes` has it. An abort isn't recorded, so a
  system with no record answers "abort".
- A forced system ends its postings, but goes on asking for the outcome. It passes the override down
  as an override, and never as the outcome.
- If the outcome turns out to differ, it saves a report of its postings. Each system sends a report
  up until its parent has saved it, even one that has forgotten the run. The root keeps it.

To follow a command, start at `carry_out` in src/main.stet. Each module's tests are beside it, and the
whole command is tested in src/main.tests, src/end_to_end/ and the scripts in test/.
`stet prove --list-claims` lists every claim. A change has to pass both of these:

    stet prove --thorough
    stet test --thorough --scripts

# forced-commit

A tree of payroll systems commits a monthly run together, by two-phase commit with presumed abort.
An operator may force a stuck branch either way. This command simulates failures and overrides, and
lists the employee postings that need repair where an override contradicted the real outcome.

    stet build
    tmp/main examples/forced-commit.txt
    tmp/main examples/storm.txt --seed 3 --trace

In the first, France is cut off after it has voted, and pays out, but Germany has rejected the run.
After a log of events, it prints:

    Outcome: aborted
      hq          aborted
      france      committed, as forced at france
      fr-pension  committed, as forced at france
      fr-tax      dropped out
      germany     aborted
      luxembourg  dropped out

    An operator forced commit at france, but the run aborted. Reverse these postings:
      france      Amélie Roux  3100.00  EUR
      fr-pension  Amélie Roux   248.00  EUR

    Postings to repair: 2. Open reports: 2. Cleared: 0.

With no file, it reads standard input. `--seed` chooses the random faults, and `--trace` prints
every message. It exits with 0 if no report is open, 1 if one is, 2 for bad input, and 3 if the run
hasn't settled, so that the list may be incomplete.

## Scenarios
A scenario has one line for each system and posting, and then one for each step. A line that begins
with `#` is a comment. The run starts at tick 1, and time passes only in `wait`, `storm` and
`recover`. Most scenarios end with `recover`.

| Line | Meaning |
|-|-|
| `system hq` | The root. It comes first. |
| `system france under hq` | A subsystem of one that's declared above. |
| `post france 3100.00 EUR Amélie Roux` | A posting: its system, amount, currency and employee. |
| `wait 10` | Lets ten ticks pass. A message takes one to cross a link. |
| `wait for france` | Waits until it has voted or aborted, or for the root, until it has decided. |
| `cut france`, `reconnect france` | Breaks or mends the link to its parent. |
| `crash france`, `restart france` | Stops it, losing all that isn't on its disk, or starts it again. |
| `reject france` | It refuses the run, if it hasn't voted yet. |
| `force france commit`, `force france abort` | An operator overrides a stuck system, and its stuck subsystems follow. |
| `lose 10%`, `delay 20%`, `duplicate 5%` | What the network does to messages from now on. Delays reorder them. |
| `storm 30` | Thirty ticks of random crashes, cuts and overrides. |
| `recover` | Ends every fault, and waits until the run has settled. |
| `clear france` | An operator clears the root's report on this one system. |
| `report` | Prints where things stand, as the end of a scenario does. |

## The protocol
src/node.stet has the rules that each system follows.
- Prepare travels down, and votes travel up. A branch with no postings votes `unchanged`, and once
  that vote arrives, it's left out. A system that votes `yes` saves that first, and is stuck until
  it hears the outcome.
- A commit is recorded until every child that voted `yes` has it. An abort isn't recorded, so a
  system with no record answers "abort".
- A forced system ends its postings, but goes on asking for the outcome. It passes the override down
  as an override, and never as the outcome.
- If the outcome turns out to differ, it saves a report of its postings. Each system sends a report
  up until its parent has saved it, even one that has forgotten the run. The root keeps it.

## What's proved
These hold for any tree, whatever order messages are delivered, lost or repeated in, and whenever
systems crash, time out or are forced. The claims are in src/guarantees.stet and src/cluster.stet.
- Two systems that followed no override never end differently.
- Each override that a system follows was made by an operator, at that system or above it, however
  many others there are. Forcing a stuck system always takes effect. The simulator forces a system
  only for a `force` or a `storm`, and clears a report only for a `clear` that names it.
- The run commits only if every system voted for it. Once a system has ended, that never changes.
- The run aborts only if some system crashes, rejects it or times out.
- Only a branch with no postings anywhere in it drops out. Every such branch below the root does
  drop out as it votes, unless it aborts first. It's never stuck, and is sent no commit or override.
- Whatever has gone before, `recover` ends with the run settled, and can't panic short of 2^63
  ticks. Every other step ends too. These claims are in src/simulation.stet, and
  src/progress.stet has the argument.
- Once the run has settled, every system that ended against the outcome has been reported at the root.
- A report has all of its system's postings and no others. That system did follow the override that
  the report names, which was made at that system or at one above it, and the run didn't end that way.
- A report stays open at the root until an operator clears it, and then it never opens again.

The proofs take it that a system saves what one event changes all at once, that disks lose nothing,
and that messages aren't forged or corrupted.

## What's only tested
- How soon a run settles once contact returns, and that a run with no faults beats the deadline.
- Reading a scenario, the simulator's clock and faults, the printed list and the exit codes. The
  largest test has 10,101 systems and 200,000 postings.

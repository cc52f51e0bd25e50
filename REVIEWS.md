# Reviews

## 2027-01-08, at 40b0949
**No bug found.**

### What was tried
All of it used the built program.
- 2,294 random books, compared after every command with a separate model that uses exact fractions.
  They had about 19,000 plays and replays of faulty runs, 2,500 renames, clears, look-alike names,
  and amounts such as `-0.00`, `007` and ones with 50 digits. Rows, order, nets and exit codes agreed.
- 100 renames of a book of 200,000 repairs, killed at random times. Each left the old book or the new.
  21 runs, clears and a rename at once lost nothing.
- Books that were reached through links, added to, or saved by the older build. A scenario as the
  book, the book as a scenario, a scenario cut short or given twice, the output piped back in, and
  closed standard streams.
- Invisible characters, invalid UTF-8 and dashes in names and notes, and numbers at and past 2^63.
- 100,000 systems under one root, a chain of 1,000, and a million ticks on a bad network. The slowest
  case was 100,000 idle ticks over 10,000 systems, at 3.5 s.

### For the owner to decide
Each was seen, and none breaks the spec or the notes. Those that could cost money come first.

1. **A replay of the wrong scenario can settle a run for good, and hide a repair.** Enter
   examples/february.txt as `2027-02`, which doesn't settle. Replay it with `recover` added, but
   without `force germany abort`. That's accepted, and the warning goes. The right scenario is then
   refused, so Germany's two postings can't be entered under that run. Forgetting `--seed` does the
   same. Take examples/storm.txt with `storm 12` and no `recover`, and enter it with `--seed 2`.
   Replay it with `recover` and no seed. The book says to reverse 3348.00 EUR, where seed 2 commits
   and needs 295.65 EUR made. Should the book remember a run's seed, or how its scenario began?
2. **A mistyped run name enters a month twice.** examples/january.txt as `2027-01` and then as
   `2027-1` gives 8 open repairs and doubles the nets, with no warning. They can only be cleared.
3. **A rename onto the wrong employee can't be undone.** After `--rename 'Luc Martin' --to 'Amélie
   Roux'`, renaming back moves Amélie's repairs too. The output doesn't say that two employees were
   merged, and no command shows the reported names, though the book still has them.
4. **Some names can never be corrected** (an open question in NOTES.md). A scenario takes a name that
   ends in U+2028, U+0085 or a vertical tab, or is only a no-break space. It's listed as an employee
   of its own, with its own net, and `--rename` refuses it. Nor can an argument name one with a NUL.
5. **An invisible name or note isn't blank.** `--to` and `--note` accept a lone zero-width space,
   U+2060 or U+FEFF. `--list` then shows the repairs under an empty heading.
6. **Hard links to a book part at the first save.** After `ln a b`, a repair that's cleared through
   `b` is still open in `a`. Symbolic links are fine.

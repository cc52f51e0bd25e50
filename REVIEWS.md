# Reviews

## 2027-01-08, at 40b0949
**No bug found.**

### What was tried
All of it used the built program.
- 2,294 random books, compared after every command with a separate model that uses exact fractions.
  They had about 19,000 plays and replays of faulty runs, 2,500 renames, clears, look-alike names,
  and amounts such as `-0.00`, `007` and ones with 50 digits. Rows, order, nets and exit codes agreed.
- 100 renames of a book of 200,000 repairs, killed at random times. Each left the old book or the new.
  21 runs, clears and a rename at once lost nothing.
- Books that were reached through links, added to, or saved by the older build. A scenario as the
  book, the book as a scenario, a scenario cut short or given twice, the output piped back in, and
  closed standard streams.
- Invisible characters, invalid UTF-8 and dashes in names and notes, and numbers at and past 2^63.
- 100,000 systems under one root, a chain of 1,000, and a million ticks on a bad network. The slowest
  case was 100,000 idle ticks over 10,000 systems, at 3.5 s.

### For the owner to decide
Each was seen, and none breaks the spec or the notes. Those that could cost money come first.

1. **A replay of the wrong scenario can settle a run for good, and hide a repair.** Enter
   examples/february.txt as `2027-02`, which doesn't settle. Replay it with `recover` added, but
   without `force germany abort`. That's accepted, and the warning goes. The right scenario is then
   refused, so Germany's two postings can't be entered under that run. Forgetting `--seed` does the
   same. Take examples/storm.txt with `storm 12` and no `recover`, and enter it with `--seed 2`.
   Replay it with `recover` and no seed. The book says to reverse 3348.00 EUR, where seed 2 commits
   and needs 295.65 EUR made. Should the book remember a run's seed, or how its scenario began?
2. **A mistyped run name enters a month twice.** examples/january.txt as `2027-01` and then as
   `2027-1` gives 8 open repairs and doubles the nets, with no warning. They can only be cleared.
3. **A rename onto the wrong employee can't be undone.** After `--rename 'Luc Martin' --to 'Amélie
   Roux'`, renaming back moves Amélie's repairs too. The output doesn't say that two employees were
   merged, and no command shows the reported names, though the book still has them.
4. **Some names can never be corrected** (an open question in NOTES.md). A scenario takes a name that
   ends in U+2028, U+0085 or a vertical tab, or is only a no-break space. It's listed as an employee
   of its own, with its own net, and `--rename` refuses it. Nor can an argument name one with a NUL.
5. **An invisible name or note isn't blank.** `--to` and `--note` accept a lone zero-width space,
   U+2060 or U+FEFF. `--list` then shows the repairs under an empty heading.
6. **Hard links to a book part at the first save.** After `ln a b`, a repair that's cleared through
   `b` is still open in `a`. Symbolic links are fine.

## 2027-01-08, at 1494f9a (second review)
**One harmless bug found.** Nothing lost data or gave a wrong repair.

### The bug
**A repeated `--list`, `--history` or `--trace` isn't refused.**
- Input: enter examples/january.txt in a book `b`, and then give `--book b --list --list`,
  `--book b --history --history` or `--book b --run jan2 --trace --trace examples/january.txt`.
- Right answer: a refusal that exits with 2 and changes nothing, since NOTES.md says "With `--book`,
  an option that's given twice is refused".
- What it did: each ran as if the option were given once. They exited with 1, 0 and 1, and the last
  entered its run. A repeated `--book`, `--run`, `--seed` or `--to` is refused.

### What was tried
All of it used the built program, and went where the first review didn't.
- The simulator: 30,000 random scenarios with every kind of step, 6,090 of which led to reports. A
  separate checker worked out each system's end and the list from `--trace` alone. It also checked
  cut links, systems that were down, the deadline and actions that do nothing. All agreed.
- 1,862 failures or kills, at each file call in turn of `--run`, `--clear` and `--rename`. Each left
  the old book or the new, and none claimed a save that wasn't made. After the same command was given
  again, the book was right and no stray file was left.
- A book that was replaced, overwritten, cut short or deleted during a save, or whose folder was
  swapped or lock removed. A save that stalled for 13 s while other commands ran.
- Dangling and looping links, long and non-UTF-8 file names, files of zeros, the book's mode, limits
  on file size and open files, and options with missing values.
- Systems and employees named like keywords or output, Hebrew, Persian and Japanese names, other
  encodings and line endings, and a scenario typed at a terminal.
- 100,000 `force` and `clear` lines, and books with 200,000 employees, 200,000 systems or 17,576
  currencies, each under a second. With 2,000,000 repairs, a command took under 5 s and 4 GB.

Neither review tried a book that's shared between users, or one on a network disk.

### For the owner to decide
Each was seen, and none breaks the spec or the notes.

7. **A comment after a posting becomes part of the employee's name.** Add `# pension` to the
   `post fr-pension` line of examples/january.txt. With no warning, `--list` nets `Amélie Roux` to
   -3100.00 EUR and `Amélie Roux # pension` to 248.00 EUR, where one person's net is -2852.00 EUR.
   `--rename` mends it. A comment after a step, as in `recover # done`, is refused.
8. **Some slips in a posting still read as money.** `3.100 EUR`, as a German would write 3100, is
   netted as 3.1. `post f 3100.00 LEE Min Ho`, with its currency left out, is netted in `LEE`.
9. **A long wait under `delay 100%` takes a lot of memory.** With 10,000 systems waiting, 10,000 ticks
   took 7 s and 3 GB. With `--trace` and just two systems, 1,000 ticks print 9 MB, and 3,000 print 82 MB.

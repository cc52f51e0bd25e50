# Notes

## Open questions about the spec
- **Does forcing a branch force its subsystems?** We read "branch" as a system and all that's below
  it, so yes: each subsystem that is still stuck follows the forced decision when it hears of it.
  One that was forced separately, or hears the real outcome first, doesn't.
- **Where is a disagreement remembered, and who clears it?** At the root, which is where an operator
  lists and clears reports. Each system on the way up holds a report open until its parent has it.
- **Does a report outlast the command?** No. The command simulates one monthly run, and a report
  lives on a simulated system's disk, where it survives that system's crashes.

## Rules that must always hold
1. Unless an operator forces a decision, no system commits the run while another aborts it.
2. A run commits only if every system agreed to it, and its outcome never changes.
3. A branch drops out early only if it has no postings anywhere in it.
4. Once contact returns, no system stays stuck, and every forced decision that contradicts the
   outcome is reported at the root.
5. A report lists exactly the postings that ended the wrong way, so nobody repairs a good one.
6. A report stays until someone clears it, whatever crashes, and once cleared it doesn't come back.

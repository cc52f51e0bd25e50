tick 0: swiss is cut off from its parent
tick 4: france is cut off from its parent
tick 4: swiss rejects the run
tick 4: an operator forces commit at france
tick 14: contact returns everywhere
tick 22: the run has settled

Outcome: aborted
  hq          aborted
  france      committed, as forced at france
  fr-pension  committed, as forced at france
  swiss       aborted

An operator forced commit at france, but the run aborted. Reverse these postings:
  france      Amélie Roux  3100.00  EUR
  france      Luc Martin     45.50  EUR
  fr-pension  Amelie Roux  -248.00  EUR
  fr-pension  Amelie Roux    12.00  EUR

Postings to repair: 4. Open reports: 2. Cleared: 0.

Book: 4 open, 0 cleared.

tick 5: france is cut off from its parent
tick 5: swiss is cut off from its parent
tick 5: an operator forces abort at france
tick 5: an operator forces abort at swiss
tick 5: contact returns everywhere
tick 8: the run has settled

Outcome: committed
  hq          committed
  france      aborted, as forced at france
  fr-pension  dropped out
  swiss       aborted, as forced at swiss

An operator forced abort at france, but the run committed. Make these postings:
  france  Amelie Roux  2900  EUR

An operator forced abort at swiss, but the run committed. Make these postings:
  swiss  ROUX Amélie       610.00  CHF
  swiss  Amelie Roux-Frei   75.00  CHF

Postings to repair: 3. Open reports: 2. Cleared: 0.

Book: 7 open, 0 cleared.

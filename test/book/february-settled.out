tick 5: france is cut off from its parent
tick 5: germany is cut off from its parent
tick 5: swiss is cut off from its parent
tick 5: an operator forces abort at france
tick 5: an operator forces abort at germany
tick 5: an operator forces abort at swiss
tick 5: france is reconnected
tick 5: swiss is reconnected
tick 25: contact returns everywhere
tick 28: the run has settled
tick 28: an operator clears the report on swiss

Outcome: committed
  hq          committed
  france      aborted, as forced at france
  fr-pension  dropped out
  germany     aborted, as forced at germany
  swiss       aborted, as forced at swiss

An operator forced abort at france, but the run committed. Make these postings:
  france  Amélie Roux  2852  EUR

An operator forced abort at germany, but the run committed. Make these postings:
  germany  Jonas Weber  4050.00  EUR
  germany  Luc Martin     20.25  EUR

Postings to repair: 3. Open reports: 2. Cleared: 1.

Book: 4 open, 6 cleared.

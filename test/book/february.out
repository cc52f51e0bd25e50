tick 5: france is cut off from its parent
tick 5: germany is cut off from its parent
tick 5: swiss is cut off from its parent
tick 5: an operator forces abort at france
tick 5: an operator forces abort at germany
tick 5: an operator forces abort at swiss
tick 5: france is reconnected
tick 5: swiss is reconnected

Outcome: committed
  hq          committed                      (passing the outcome down)
  france      aborted, as forced at france
  fr-pension  dropped out
  germany     aborted, as forced at germany  (waiting for the outcome)
  swiss       aborted, as forced at swiss

An operator forced abort at france, but the run committed. Make these postings:
  france  Amélie Roux  2852  EUR

An operator forced abort at swiss, but the run committed. Make these postings:
  swiss  Amélie Roux  610.00  CHF
  swiss  Beat Frei    900.00  CHF
  swiss  Luc Martin    0.125  EUR

Postings to repair: 4. Open reports: 2. Cleared: 0. The run hasn't settled, so more may come.

Run 2027-02 hasn't settled, so more may come.
Book: 8 open, 0 cleared.

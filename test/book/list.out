Amélie Roux
  1  2027-01  france      reverse  3100.00  EUR  forced at france
  4  2027-01  fr-pension  reverse  -248.00  EUR  forced at france
  5  2027-02  france      make        2852  EUR  forced at france
  6  2027-02  swiss       make      610.00  CHF  forced at swiss
  Net: 610.00 CHF
  Net: 0.00 EUR

Luc Martin
  2  2027-01  france  reverse   45.5  EUR  forced at france
  3  2027-01  france  reverse   45.5  EUR  forced at france
  8  2027-02  swiss   make     0.125  EUR  forced at swiss
  Net: -90.875 EUR

Beat Frei
  7  2027-02  swiss  make  900.00  CHF  forced at swiss
  Net: 900.00 CHF

Run 2027-02 hasn't settled, so more may come.
Book: 8 open, 0 cleared.

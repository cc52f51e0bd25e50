Amélie Roux
  1  2027-01  france      reverse  3100.00  EUR  forced at france
  3  2027-01  fr-pension  reverse  -248.00  EUR  forced at france
  5  2027-02  france      make        2900  EUR  forced at france
  6  2027-02  swiss       make      610.00  CHF  forced at swiss
  Net: 610.00 CHF
  Net: 48.00 EUR

Luc Martin
  2  2027-01  france  reverse  45.50  EUR  forced at france
  Net: -45.50 EUR

Amelie Roux-Frei
  7  2027-02  swiss  make  75.00  CHF  forced at swiss
  Net: 75.00 CHF

Book: 6 open, 1 cleared.

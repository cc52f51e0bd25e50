Amélie Roux
  4  2027-01  fr-pension  reverse  12.00  EUR  forced at france  Journal 90

Book: 6 open, 1 cleared.

system hq
system france under hq
system fr-pension under france
system swiss under hq
post france 3100.00 EUR Amélie Roux
post france 45.50 EUR Luc Martin
post fr-pension -248.00 EUR Amelie Roux
post fr-pension 12.00 EUR Amelie Roux
post swiss 900.00 CHF Beat Frei
cut swiss
wait for france
cut france
reject swiss
force france commit
wait 10
recover

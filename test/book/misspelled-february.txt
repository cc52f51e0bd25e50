system hq
system france under hq
system fr-pension under france
system swiss under hq
post france 2900 EUR Amelie Roux
post swiss 610.00 CHF ROUX Amélie
post swiss 75.00 CHF Amelie Roux-Frei
wait for hq
cut france
cut swiss
force france abort
force swiss abort
recover

# Three countries are forced to abort a run that commits, and Germany is still cut off at the end.
system hq
system france under hq
system fr-pension under france
system germany under hq
system swiss under hq
post hq 5200.00 CHF Nora Keller
post france 2852 EUR Amélie Roux
post germany 4050.00 EUR Jonas Weber
post germany 20.25 EUR Luc Martin
post swiss 610.00 CHF Amélie Roux
post swiss 900.00 CHF Beat Frei
post swiss 0.125 EUR Luc Martin
wait for hq
cut france
cut germany
cut swiss
force france abort
force germany abort
force swiss abort
reconnect france
reconnect swiss
wait 20

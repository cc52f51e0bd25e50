# France pays out, but the run aborts.
system hq
system france under hq
system fr-pension under france
system germany under hq
system swiss under hq
post hq 5200.00 CHF Nora Keller
post france 3100.00 EUR Amélie Roux
post france 45.5 EUR Luc Martin
post france 45.5 EUR Luc Martin
post fr-pension -248.00 EUR Amélie Roux
post germany 4050.00 EUR Jonas Weber
cut germany
wait for france
cut france
reject germany
force france commit
wait 10
recover

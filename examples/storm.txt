# A bad network, with random crashes, cuts and overrides. Try it with different seeds.
system hq
system france under hq
system fr-pension under france
system fr-tax under france
system germany under hq
system de-health under germany
system luxembourg under hq

post hq 5200.00 CHF Nora Keller
post france 3100.00 EUR Amélie Roux
post fr-pension 248.00 EUR Amélie Roux
post fr-tax 412.30 EUR Amélie Roux
post de-health 295.65 EUR Jonas Weber

lose 10%
delay 20%
duplicate 20%
storm 30
recover

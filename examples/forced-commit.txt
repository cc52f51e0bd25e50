# France loses contact after it has voted, and its operator pays out so as not to miss payday.
# Meanwhile Germany has rejected the run.
system hq
system france under hq
system fr-pension under france
system fr-tax under france
system germany under hq
system luxembourg under hq

post hq 5200.00 CHF Nora Keller
post france 3100.00 EUR Amélie Roux
post fr-pension 248.00 EUR Amélie Roux
post germany 4050.00 EUR Jonas Weber

cut germany
wait for france
cut france
reject germany
force france commit
wait 10
recover

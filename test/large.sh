#!/bin/sh
# Plays a large firm through the built program, $PROGRAM: 100 countries with 100 subsystems each,
# and 200,000 postings. Every other country is forced the wrong way, on a bad network.
set -eu
. "$(dirname "$0")/helpers.sh"

awk 'BEGIN {
  print "system hq"
  for (c = 0; c < 100; c++) {
    print "system c" c " under hq"
    for (s = 0; s < 100; s++) {
      print "system c" c "-" s " under c" c
      for (e = 0; e < 20; e++) print "post c" c "-" s " 1000.00 EUR employee" e
    }
  }

  print "wait for hq"
  for (c = 0; c < 100; c += 2) print "cut c" c "\nforce c" c " abort"
  print "lose 20%\ndelay 20%\nduplicate 20%\nwait 200\nrecover"
}' > scenario

expect_exit 1 "$PROGRAM" scenario > out
awk '$1 == "post" && $2 ~ /[02468]-/ { print $2, $5, $3, $4 }' scenario | sort > expected
awk '$4 == "EUR" { print $1, $2, $3, $4 }' out | sort | cmp - expected
expect_last_line out 'Postings to repair: 100000. Open reports: 5050. Cleared: 0.'

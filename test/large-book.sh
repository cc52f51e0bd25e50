#!/bin/sh
# Puts a book of 200,000 repairs through each command of the built program, $PROGRAM. They belong
# to one employee, and then to one each. No command should take much over a second.
set -eu
. "$(dirname "$0")/helpers.sh"

# Runs a command on the book, and checks its exit code and its last line.
expect_ending() {
  exit_code=$1 ending=$2
  shift 2
  expect_exit "$exit_code" timeout 20 "$PROGRAM" --book book "$@" > out
  expect_last_line out "$ending"
}

overlapping=$(awk 'BEGIN { for (n = 5000; n > 1; n--) printf "%d-150000,", n; print 1 }')

for employees in 1 200000; do
  rm -f book
  awk -v employees=$employees 'BEGIN {
    print "system hq\nsystem france under hq"
    for (s = 0; s < 10000; s++) print "system s" s " under france"
    for (p = 0; p < 200000; p++) print "post s" p % 10000 " 1000.01 EUR employee" p % employees
    print "wait for hq\ncut france\nforce france abort\nwait 9"
  }' > scenario

  expect_ending 3 'Book: 0 open, 0 cleared.' --run jan scenario
  echo recover >> scenario
  sed 's/^post s9999 1000.01/post s9999 1000.02/' scenario > mistyped
  expect_ending 2 '' --run jan mistyped
  expect_ending 1 'Book: 200000 open, 0 cleared.' --run jan scenario
  expect_ending 1 'Book: 200000 open, 0 cleared.' --list
  [ "$(grep -c 'forced at' out) $(grep -c Net: out)" = "200000 $employees" ]
  [ $employees != 1 ] || grep -qx '  Net: 200002000.00 EUR' out
  expect_ending 0 'Book: 50000 open, 150000 cleared.' --clear "$overlapping" --note paid
  expect_ending 0 'Book: 50000 open, 150000 cleared.' --rename employee0 --to 'Amélie Roux'
  grep -qx "Repairs renamed: $((200000 / employees))\." out

  awk 'BEGIN { for (s = 0; s < 10000; s++) print "clear s" s; print "clear france" }' >> scenario
  expect_ending 0 'Book: 0 open, 200000 cleared.' --run jan scenario
  expect_ending 0 'Book: 0 open, 200000 cleared.' --history
  [ "$(grep -c 'paid$' out) $(grep -c 'scenario$' out)" = '150000 50000' ]
  [ "$(head -n 1 out)" = 'Amélie Roux' ]
done

#!/bin/sh
# Tests the output and exit codes of the built program, $PROGRAM. It runs in an empty folder.
set -eu
. "$(dirname "$0")/helpers.sh"

cat > scenario <<END
system hq
system france under hq
post france 3100.00 EUR Amélie Roux
wait for hq
cut france
force france abort
recover
END
expect_exit 1 "$PROGRAM" scenario > out
expect_text out 'france  Amélie Roux  3100.00  EUR'

echo 'clear france' >> scenario
expect_exit 0 "$PROGRAM" - < scenario > out
expect_text out 'Postings to repair: 0. Open reports: 0. Cleared: 1.'

printf 'system \377\n' > binary
expect_exit 2 "$PROGRAM" binary
expect_text err "isn't UTF-8"

expect_exit 2 "$PROGRAM" --book book --run "$(printf 'M\344rz')" scenario
expect_text err "--run isn't UTF-8"
[ ! -e book ]

expect_exit 0 "$PROGRAM" --help > out
expect_text out usage

mkfifo pipe
expect_exit 2 timeout 20 "$PROGRAM" --book pipe --list
expect_exit 2 timeout 20 "$PROGRAM" --book pipe --run jan scenario
expect_exit 101 "$PROGRAM" --book scenario/book --run jan scenario
expect_text err "couldn't be saved"

#!/bin/sh
# However the run went, $PROGRAM says so if its list couldn't be written.
set -eu
. "$(dirname "$0")/helpers.sh"

[ -w /dev/full ] || { echo "there's no /dev/full" > "$SKIP_FILE"; exit 0; }

firm='system hq;system france under hq;post france 3100.00 EUR Ana;wait for hq'
for steps in 'force france abort;recover' 'force france abort' 'recover'; do
  echo "$firm;$steps" | tr ';' '\n' | expect_exit 101 "$PROGRAM" > /dev/full
  expect_text err 'standard output'
done

# The book is saved first, so its change stands.
echo "$firm;force france abort;recover" | tr ';' '\n' |
  expect_exit 101 "$PROGRAM" --book book --run jan > /dev/full
expect_text err 'standard output'
[ "$("$PROGRAM" --book book --history)" = 'Book: 1 open, 0 cleared.' ]

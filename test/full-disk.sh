#!/bin/sh
# However the run went, $PROGRAM says so if its list couldn't be written.
set -eu

[ -w /dev/full ] || { echo "there's no /dev/full" > "$SKIP_FILE"; exit 0; }

firm='system hq;system france under hq;post france 3100.00 EUR Ana;wait for hq'
for steps in 'force france abort;recover' 'force france abort' 'recover'; do
  code=0
  echo "$firm;$steps" | tr ';' '\n' | "$PROGRAM" > /dev/full 2> err || code=$?
  if [ "$code" != 101 ] || ! grep -q 'standard output' err; then
    echo "$steps: expected exit code 101 and a message, but got $code: $(cat err)"
    exit 1
  fi
done

# The book is saved first, so its change stands.
code=0
echo "$firm;force france abort;recover" | tr ';' '\n' |
  "$PROGRAM" --book book --run jan > /dev/full 2> err || code=$?
[ "$code" = 101 ]
grep -q 'standard output' err
[ "$("$PROGRAM" --book book --history)" = 'Book: 1 open, 0 cleared.' ]

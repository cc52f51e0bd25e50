#!/bin/sh
# Many copies of $PROGRAM change one book at once, some through a link, and no change is lost.
set -eu

echo 'system hq;system lyon under hq;post lyon 20 EUR Lea;wait for hq;force lyon abort;recover' |
  tr ';' '\n' > scenario
mkdir desk
ln -s ../book desk/link

for n in $(seq 20); do "$PROGRAM" --book book --run "a$n" scenario > /dev/null & done
wait
for n in $(seq 20); do
  "$PROGRAM" --book book --run "b$n" scenario > /dev/null &
  "$PROGRAM" --book desk/link --clear "$n" --note "note$n" > /dev/null &
done
wait

"$PROGRAM" --book book --history > out
[ "$(tail -n 1 out)" = 'Book: 20 open, 20 cleared.' ]
[ "$(awk '$NF == "note" $1' out | wc -l)" -eq 20 ]

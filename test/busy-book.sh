#!/bin/sh
# Many copies of $PROGRAM change one book at once, some through a link, and no change is lost.
set -eu
. "$(dirname "$0")/helpers.sh"

echo 'system hq;system lyon under hq;post lyon 20 EUR Lea;wait for hq;force lyon abort;recover' |
  tr ';' '\n' > scenario
mkdir desk
ln -s ../book desk/link

for n in $(seq 20); do "$PROGRAM" --book book --run "a$n" scenario > /dev/null & done
wait
for n in $(seq 20); do
  "$PROGRAM" --book book --run "b$n" scenario > /dev/null &
  "$PROGRAM" --book desk/link --clear "$n" --note "note$n" > /dev/null &
done
wait

"$PROGRAM" --book book --history > out
expect_last_line out 'Book: 20 open, 20 cleared.'
[ "$(awk '$NF == "note" $1' out | wc -l)" -eq 20 ]

# Each repair is renamed once, by whichever rename comes first after it was entered.
for n in $(seq 20); do
  "$PROGRAM" --book book --run "c$n" scenario > /dev/null &
  "$PROGRAM" --book desk/link --rename Lea --to "Lea$n" > "renamed$n" 2> "refused$n" &
done
wait

{ expect_exit 1 "$PROGRAM" --book book --list; "$PROGRAM" --book book --history; } > out
expect_last_line out 'Book: 40 open, 20 cleared.'
for n in $(seq 20); do
  rows=$(awk -v name="Lea$n" '/^[^ ]/ { under = $0 } /forced at/ && under == name' out | wc -l)
  if [ "$rows" -eq 0 ]; then
    grep -q "no repair is under 'Lea'" "refused$n"
  else
    grep -qx "Repairs renamed: $((rows))\." "renamed$n"
  fi
done

#!/bin/sh
# Whatever the network does, $PROGRAM's ticks mustn't get slower as a long outage goes on. Each run
# takes well under a second, and would take minutes if they did.
set -eu

for lose in 0 50 100; do
  for delay in 0 50 100; do
    for duplicate in 0 50 100; do
      cat > scenario <<END
system hq
system france under hq
system lyon under france
post lyon 20 EUR Lea
wait for france
cut france
force france commit
wait 1
lose $lose%
delay $delay%
duplicate $duplicate%
wait 300000
recover
END
      timeout 20 "$PROGRAM" scenario | tail -n 1 > out
      if [ "$(cat out)" != 'Postings to repair: 1. Open reports: 2. Cleared: 0.' ]; then
        echo "lose $lose%, delay $delay%, duplicate $duplicate%: too slow or wrong: $(cat out)"
        exit 1
      fi
    done
  done
done

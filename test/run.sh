#!/bin/sh
# Starts the same ban eight times at once with the built program, $PROGRAM. Only one may pay.
set -eu

echo '{"elo":{"k":32},"tiers":[],"policy":{"max_hops":1}}' > rules.json
printf '{"id":"m","seats":[%s,%s]}\n' \
  '{"player":"vex","team":"red","place":1,"before":1500,"after":1516}' \
  '{"player":"ann","team":"blue","place":2,"before":1500,"after":1484}' > matches.jsonl

runs=
for number in 1 2 3 4 5 6 7 8; do
  "$PROGRAM" annul . --cheater vex --match m > "out.$number" &
  runs="$runs $!"
done
for run in $runs; do wait "$run"; done

test "$(cat out.* | grep -c '^ann: +16, 1484 -> 1500$')" = 1
test "$(cat out.* | grep -c '^Nothing to repair$')" = 7
test "$("$PROGRAM" show . | grep -c '^Repair')" = 1

#!/bin/sh
# Runs the longest line that a study can have, with 10,000 slopes and 1,001 restrictions.
set -eu

awk 'BEGIN {
  print "{\"train\": {\"length_m\": 200, \"top_speed_kmh\": 120, \"reaction_s\": 3},"
  print "\"sections\": [{\"from_m\": 0, \"to_m\": 1000000, \"permille\": -112.1}], \"slopes\": ["
  for (i = 0; i < 10000; i++)
    printf "%s{\"from_m\": %d, \"to_m\": %d, \"permille\": %d}\n", i ? "," : "", i * 100, i * 100 + 100, i % 81 - 40
  print "], \"restrictions\": ["
  for (i = 1; i <= 1000; i++)
    printf "%s{\"name\": \"R%d\", \"from_m\": %d, \"to_m\": %d, \"speed_kmh\": 30}\n", (i > 1 ? "," : ""), i, i * 1000 - 50, i * 1000
  print ",{\"name\": \"Crawl\", \"from_m\": 1000000, \"to_m\": 1000000, \"speed_kmh\": 5}]}"
}' > study.json

"$PROGRAM" study.json --step 1 > out

# The older module assumes a slope that its brakes only just hold on, so it allows 5 km/h all the way.
# That's less everywhere but at the very end, where the new calculation leaves room for the speed that
# a train gains downhill.
grep -qF 'allows more at 999,996 positions, less at 5 and the same at 0.' out
[ "$(sed '1,/^For review/d' out | grep -c ' +')" = 999996 ]

# The widest tolerance covers just the last 13 positions, and takes nothing off the list for review.
"$PROGRAM" study.json --step 1 --tolerance 5 > tolerant
grep -qF 'allows more at 999,988 positions, less at 0 and the same at 13.' tolerant
[ "$(sed '1,/^For review/d' tolerant | cksum)" = "$(sed '1,/^For review/d' out | cksum)" ]

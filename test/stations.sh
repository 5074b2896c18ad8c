#!/bin/sh
# Runs the longest line with 1,000 stations, which may take twice as long as 1,000 restrictions.
set -eu

# Prints a study with a restriction or a station at every kilometre.
study() {
  awk -v kind="$1" 'BEGIN {
    level = "[{\"from_m\": 0, \"to_m\": 1000000, \"permille\": 0}]"
    print "{\"train\": {\"length_m\": 90, \"top_speed_kmh\": 80, \"reaction_s\": 1.5, \"acceleration_ms2\": 1},"
    print "\"slopes\": " level ", \"sections\": " level ","
    print (kind == "stations" ? "\"restrictions\": [], " : "") "\"" kind "\": ["
    for (i = 1; i <= 1000; i++) {
      at = i * 1000
      place = kind == "stations" ? "\"at_m\": " at : "\"from_m\": " at ", \"to_m\": " at ", \"speed_kmh\": 30"
      printf "%s{\"name\": \"P%d\", %s}\n", (i > 1 ? "," : ""), i, place
    }
    print "]}"
  }'
}

# Prints the processor time in milliseconds, which a busy machine changes less than the clock's.
cost_of() {
  study "$1" > "$1.json"
  ("$PROGRAM" "$1.json" > "$1.out" && times) > "$1.times"
  awk -F '[ms ]+' 'NR == 2 { printf "%d", ($1 * 60 + $2 + $3 * 60 + $4) * 1000 }' "$1.times"
}

restrictions=$(cost_of restrictions)
stations=$(cost_of stations)
echo "restrictions: $restrictions ms, stations: $stations ms"
[ "$stations" -le $((2 * restrictions)) ]

# Each run is Quay to Park in examples/stations.json, with 200 m more at 80 km/h, which takes 9 s.
[ "$(grep -c ' 1000  *66\.9  *74\.0  *+7\.1$' stations.out)" = 999 ]
grep -q '^Total  *999000  66833\.1  73926\.0  +7092\.9$' stations.out

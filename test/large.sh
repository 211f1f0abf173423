#!/bin/sh
# Runs the built program, $PROGRAM, on the longest day and the longest lanes that a port can have,
# with about half a million vehicles.
set -eu

cat > large.json <<'END'
{
  "name": "Large",
  "vehicle_types": [{"name": "car", "length_m": 5, "check_in_seconds": {"fastest": 0, "typical": 30, "slowest": 60}}],
  "traffic": [{"from": "00:00", "to": "48:00", "per_hour": 10000, "mix": {"car": 4294967295}}],
  "ferries": [{"name": "Ark", "departs": ["24:00", "48:00"], "loading_minutes": 1440, "deck": [{"length_m": 100000}]}],
  "layouts": [
    {"name": "wide", "booths": 1000, "approach_m": 0, "lanes": [{"length_m": 100000}]},
    {"name": "narrow", "booths": 1, "approach_m": 0, "lanes": [{"length_m": 5}]}
  ]
}
END

"$PROGRAM" compare large.json --days 1 > out
grep -q '^No winner' out

"$PROGRAM" compare large.json --days 1 --prefer road > preferring
grep -vxF 'Preferred: fewer minutes on the road.' preferring | diff out -
grep -q '^Preferred' preferring

# The deck holds exactly 20,000 cars, so both sailings leave full.
"$PROGRAM" replay large.json --day 1 > out
test "$(grep -c 'sails with 20000 (100000 of 100000 m)' out)" = 2

"$PROGRAM" explain large.json --days 1 --layout wide > out
test "$(grep -cE '^(24|48):00 Ark +20000.0 +100.0% ' out)" = 2

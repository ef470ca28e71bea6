#!/bin/sh
# The largest lesson and crowd that a file may have, at a host that has room for ten. Those ten have
# to start, and the rest have to be counted.
set -e

cat > crowd.json <<END
{
  "sandbox_mb": 100,
  "layers": [{"name": "linux", "mb": 500, "download_s": 8, "setup_s": 1}],
  "hosts": [{"name": "ash", "mb": 1500}],
  "timetable": [{"course": "linux", "start_s": 60, "booked": 1000000}],
  "arrivals": [{"course": "linux", "at_s": 60, "students": 1000000, "spread_s": 0, "stay_s": 10}]
}
END

for policy in trade seating; do
  "$PROGRAM" crowd.json --policy $policy > report
  cat report
  grep -Eq '^  started +10$' report
  grep -Eq '^  gave up +999,990$' report
done

code=0
"$PROGRAM" crowd.json --seats > seats || code=$?
[ "$code" = 1 ]
printf 'linux at 60.0: 10 of 1000000 seated\n  ash 10, from 32.0\n' | diff - seats

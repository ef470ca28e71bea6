#!/bin/sh
# The largest lesson and crowd that a file may have, at a host that has room for ten. Those ten have
# to start, and the rest have to be counted.
set -e

cat > crowd.json <<END
{
  "sandbox_mb": 100,
  "layers": [{"name": "linux", "mb": 500, "download_s": 8, "setup_s": 1}],
  "hosts": [{"name": "ash", "mb": 1500}],
  "timetable": [{"course": "linux", "start_s": 60, "booked": 1000000}],
  "arrivals": [{"course": "linux", "at_s": 60, "students": 1000000, "spread_s": 0, "stay_s": 10}]
}
END

"$PROGRAM" crowd.json --policy trade > report
cat report
grep -Eq '^  started +10$' report
grep -Eq '^  gave up +999,990$' report

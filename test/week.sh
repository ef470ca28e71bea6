#!/bin/sh
# A week in which little happens, on 50 hosts: one walk-in on Friday, and a class on each day. Their
# sandboxes, spares and layers wait for hours. All five policies have to be done in a minute.
set -e

items() { seq "$1" | sed "s/.*/$(echo "$2" | tr @ '&')/" | paste -sd, -; }

day() {
  cat > week.json <<END
{
  "sandbox_mb": 100,
  "layers": [
    {"name": "linux", "mb": 500, "download_s": 8, "setup_s": 1},
    {"name": "node", "on": "linux", "mb": 250, "download_s": 4, "setup_s": 2},
    {"name": "web", "on": "node", "mb": 150, "download_s": 3, "setup_s": 0.5}
  ],
  "hosts": [$(items 50 '{"name": "h@", "mb": 16000}')],
  $1
}
END
  timeout 60 "$PROGRAM" week.json > report
  cat report
}

day '"arrivals": [{"course": "web", "at_s": 378000, "students": 1, "spread_s": 0}]'
grep -Eq '^  mean( +18\.7){5}$' report
grep -Eq '^  done +18\.5 +18\.5 +20\.4 +20\.4 +20\.4$' report
grep -Eq '^  mean( +1){5}$' report

day "
  \"timing\": {
    \"prepare_s\": 30000, \"specialize_s\": 10000, \"grace_s\": 10000, \"linger_s\": 10000, \"keep_s\": 10000
  },
  \"timetable\": [$(items 6 '{"course": "web", "start_s": @00000, "booked": 100}')],
  \"arrivals\": [$(items 6 '{"course": "web", "at_s": @00000, "students": 90, "stay_s": 60}')]"
grep -Eq '^  started( +540){5}$' report
grep -Eq '^  longest +[0-9.]+( +0\.2){4}$' report

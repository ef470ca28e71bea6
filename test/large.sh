#!/bin/sh
# A large school: 50 hosts, and 5,000 students, most of them in 20 classes that start together, with
# a crash and a lossy network. Everyone has to start, and most of them at once.
set -e

# Prints one item for each number from 1 to $1, with commas between them. An @ stands for the number.
items() { seq "$1" | sed "s/.*/$(echo "$2" | tr @ '&')/" | paste -sd, -; }

cat > large.json <<END
{
  "sandbox_mb": 100,
  "layers": [
    {"name": "linux", "mb": 500, "download_s": 8, "setup_s": 1},
    {"name": "python", "on": "linux", "mb": 300, "download_s": 5, "setup_s": 1},
    $(items 21 '{"name": "c@", "on": "python", "mb": 100, "download_s": 3, "setup_s": 0.3}')
  ],
  "hosts": [$(items 50 '{"name": "h@", "mb": 16000}')],
  "timetable": [$(items 20 '{"course": "c@", "start_s": 300, "booked": 250}')],
  "arrivals": [
    $(items 20 '{"course": "c@", "at_s": 300, "students": 225}'),
    {"course": "c21", "at_s": 370, "students": 500, "spread_s": 60}
  ],
  "outages": [{"host": "h1", "kind": "crash", "at_s": 303, "for_s": 60}],
  "network": {"loss_percent": 5, "repeat_percent": 2, "max_delay_s": 0.2}
}
END

for policy in trade seating; do
  "$PROGRAM" large.json --policy $policy > report
  cat report
  grep -Eq '^  started +5,000$' report
  grep -Eq '^  median +0\.[0-9]$' report
done

"$PROGRAM" large.json --seats > seats
[ "$(grep -c ': 250 of 250 seated$' seats)" = 20 ]

#!/bin/sh
# A thousand courses, each with a student who comes twice, and layers that are kept for as long as a
# file may ask. A host with room downloads each once, and one with half the room never overfills.
set -e

day() {
  layers=$(seq 1000 | sed 's/.*/{"name": "c&", "mb": 100, "download_s": 0.5, "setup_s": 0.1}/' | paste -sd, -)
  arrivals=$(seq 2000 | awk '{
    printf "{\"course\": \"c%d\", \"at_s\": %d, \"students\": 1, \"spread_s\": 0, \"stay_s\": 1}\n", ($1 - 1) % 1000 + 1, 2 * $1
  }' | paste -sd, -)
  cat > day.json <<END
{
  "sandbox_mb": 10,
  "layers": [$layers],
  "hosts": [{"name": "ash", "mb": $1}],
  "timing": {"keep_s": 604800},
  "arrivals": [$arrivals]
}
END
  "$PROGRAM" day.json --policy cold | grep -v 'mean for' > report
  cat report
  grep -Eq '^  started +2,000$' report
}

day 100010
grep -Eq '^  done +700\.0$' report

day 50010
grep -Eq '^  done +1200\.0$' report
grep -Eq '^  peak, of 50,010 +50,010$' report

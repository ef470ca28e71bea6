#!/bin/sh
# Runs the built program, $PROGRAM, on each example. It starts in an empty folder.
set -e

for example in "$(dirname "$0")"/../examples/*.json; do
  "$PROGRAM" "$example" --seed 7 > first
  "$PROGRAM" "$example" --seed 7 > second
  diff first second
  grep -Eq '^  gave up( +0)+$' first || { echo "students gave up in $example:"; cat first; exit 1; }
done

code=0
"$PROGRAM" missing.json 2> err || code=$?
[ "$code" = 2 ]
grep -qF 'no such file or folder' err

code=0
"$PROGRAM" "$example" > /dev/full 2> err || code=$?
[ "$code" = 3 ]
grep -qF 'output was lost' err

code=0
"$PROGRAM" "$example" --seats > /dev/full 2> err || code=$?
[ "$code" = 3 ]
grep -qF 'output was lost' err

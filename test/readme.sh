#!/bin/sh
# Each example in README.md has to print just what's shown below it.
set -e

top=$(cd "$(dirname "$0")/.." && pwd)
sed -n 's|^    \$ tmp/warm ||p' "$top/README.md" > examples
[ -s examples ]

while read -r arguments; do
  # An example's output runs to the end of its indented block. Blank lines aren't compared.
  awk -v command="    \$ tmp/warm $arguments" '
    /^[^ ]/ { is_shown = 0 }
    is_shown && NF { print substr($0, 5) }
    $0 == command { is_shown = 1 }
  ' "$top/README.md" > shown
  (cd "$top" && "$PROGRAM" $arguments) > printed
  grep . printed | diff shown -
done < examples

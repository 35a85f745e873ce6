#!/bin/sh
# Runs each command that README.md shows after a $, and expects the output that's shown below it.
set -eu
top=$(dirname "$0")/..
mkdir examples tmp
cp "$top"/examples/*.chair examples
ln -s "$PROGRAM" tmp/chaircheck

# A transcript is an indented block that begins with a command. Blank lines at its end aren't part
# of it.
awk '
  /^    \$ / { if (!inside) blanks = ""; inside = 1 }
  /^$/ { blanks = blanks "\n"; next }
  !/^    / { inside = 0 }
  inside { printf "%s%s\n", blanks, substr($0, 5); blanks = "" }
' "$top/README.md" > shown
grep -q '^\$ tmp/chaircheck examples/stool.chair$' shown

sed -n 's/^\$ //p' shown | while read -r command; do
  printf '$ %s\n' "$command"
  sh -c "$command" < /dev/null || echo "exit code $?"
done > printed
diff shown printed

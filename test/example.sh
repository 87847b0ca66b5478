#!/bin/sh
# Checks the example game, and compares the whole report. Then runs each of README.md's commands.
set -eu
example="$(dirname "$0")/../examples/cricket"
status=0
"$PROGRAM" "$example" > report.txt || status=$?
test "$status" = 1
diff "$example/report.txt" report.txt

mkdir examples
cp -R "$example" examples/
sed -n 's|^    tmp/main ||p' "$(dirname "$0")/../README.md" > commands.txt
while read -r arguments; do
  status=0
  eval '"$PROGRAM"' "$arguments" > report.txt || status=$?
  test "$status" = 1
done < commands.txt
grep -q '^match.go:70: accepted: unknown' report.txt

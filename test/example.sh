#!/bin/sh
# Checks the example game, and compares the whole report.
set -eu
example="$(dirname "$0")/../examples/cricket"
status=0
"$PROGRAM" "$example" > report.txt || status=$?
test "$status" = 1
diff "$example/report.txt" report.txt

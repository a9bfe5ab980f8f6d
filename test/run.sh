#!/bin/sh
# Runs the built program, $PROGRAM, in an empty folder.
set -eu

echo '2027-01-08T09:00:00Z P1 send pay to switch' > bank.log
"$PROGRAM" --text bank.log > out
grep -q bank:1 out
"$PROGRAM" --help > out
grep -q usage out

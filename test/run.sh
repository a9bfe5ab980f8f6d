#!/bin/sh
# Runs the built program, $PROGRAM, on README.md's example. It starts in an empty folder.
set -eu

example=$(dirname "$0")/../examples/timeout
set -- "$example/sending-bank.log" "$example/switch.log" "$example/receiving-bank.log"

"$PROGRAM" "$@" --select receiving-bank:2 --out chart.svg
cmp chart.svg "$example/chart.svg"

"$PROGRAM" "$@" --text > out
grep -qF 'receive transfer from sending-bank [ambiguous: attempt 1 or 2]' out
grep -qF 'send credit to receiving-bank [lost]' out

# README.md quotes the logs and that table in full.
readme=$example/../../README.md
cat "$@" out | sed '/^$/d; s/^/    /' > quoted
grep -xFf quoted "$readme" | cmp - quoted

# It quotes eight more lines from this table.
"$PROGRAM" "$@" --text --zero sending-bank:5 | sed 's/^/    /' | grep -vxFf quoted > out
[ "$(grep -cxFf out "$readme")" = 8 ]

# Looking for a log at --out doesn't get in the way of a device, a descriptor or a pipe.
"$PROGRAM" "$@" > expected
"$PROGRAM" "$@" --out /dev/null
"$PROGRAM" "$@" --out /dev/stdout | cmp - expected
"$PROGRAM" "$@" --out /dev/stdout > out
cmp out expected
"$PROGRAM" "$@" --out /dev/fd/3 3> out
cmp out expected
mkfifo pipe
"$PROGRAM" "$@" --out pipe &
cmp pipe expected
wait $!

"$PROGRAM" --help > out
grep -q usage out

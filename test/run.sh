#!/bin/sh
# Tests the output and exit codes of the built program, $PROGRAM. It runs in an empty folder.
set -eu

"$PROGRAM" --lat 52 --lon 13 -f 14 --lumpiness 0 > out
test "$(grep -c ' 1127 km$' out)" = 8

code=0
"$PROGRAM" --lat 52 --lon 13 -f nan 2> err || code=$?
test "$code" = 2
grep -q -- --frequency err

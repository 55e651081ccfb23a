#!/bin/sh
# Streams a journal of 20,000 cycles, about 600 MB, through the built program.
set -eu

code=0
"$PROGRAM" sample corrupt --cycles 20000 | "$PROGRAM" inspect /dev/stdin > out || code=$?
test "$code" = 3
test "$(grep -c ' complete$' out)" = 19998
grep -qxF '10000     1200.000000     1192.500000  INCOMPLETE: corruption' out
grep -qxF '19999     1200.000000     1197.500000  complete' out

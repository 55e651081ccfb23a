#!/bin/sh
# Streams a journal of 20,000 cycles, about 600 MB, through the built program.
set -eu

code=0
"$PROGRAM" sample corrupt --cycles 20000 | "$PROGRAM" inspect /dev/stdin > out || code=$?
test "$code" = 3
test "$(grep -c ' complete$' out)" = 19998
grep -qxF '10000     1200.000000     1192.500000  INCOMPLETE: corruption' out
grep -qxF '19999     1200.000000     1197.500000  complete' out

code=0
"$PROGRAM" sample corrupt --cycles 20000 | "$PROGRAM" life /dev/stdin --csv > rows 2> rest || code=$?
test "$code" = 3
test "$(grep -c ',complete,$' rows)" = 19998
grep -qxF '10000,1200.000000,1192.500000,,,incomplete,corruption' rows
grep -qxF '19999,1200.000000,1197.500000,99.792,59.950,complete,' rows
grep -qxF 'End of life (80%): cycle 81. Last at or above it: cycle 80.' rest

# With this limit nearly every record is a time gap, so the report is about 80 MB.
"$PROGRAM" sample clean --cycles 1000 > journal
code=0
"$PROGRAM" life journal --max-gap 1 > out || code=$?
test "$code" = 1
code=0
"$PROGRAM" life journal --max-gap 1 --output saved || code=$?
test "$code" = 1
cmp saved out

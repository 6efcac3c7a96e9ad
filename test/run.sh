#!/bin/sh
# Runs the built program on the example, and checks its output and exit codes.
set -eu
examples=$(dirname "$0")/../examples

"$PROGRAM" "$examples/mountain.txt" "$examples/today.txt" > out
diff "$examples/plan.txt" out

code=0
"$PROGRAM" "$examples/mountain.txt" > out || code=$?
[ "$code" = 1 ]
grep -qF 'INCOMPLETE: 8 of 8 open runs will NOT be cleared.' out

code=0
"$PROGRAM" "$examples/today.txt" > out 2> err || code=$?
[ "$code" = 2 ]
[ ! -s out ]
grep -qF "today.txt:2: there's no junction named \"Summit\"" err

#!/bin/sh
# Runs the built program, $PROGRAM, on the examples at its usual effort.
set -eu
examples=$(dirname "$0")/../examples

"$PROGRAM" "$examples/supper.json" > out
diff "$examples/supper.txt" out

"$PROGRAM" "$examples/wedding.json" > out
grep -qxF 'The old schedule starts at 14:14, but can'\''t be used:' out
grep -qxF 'The new schedule starts at 15:11 and keeps every rule.' out

#!/bin/sh
# Runs the built program, $PROGRAM, on the examples at its usual effort.
set -eu
examples=$(dirname "$0")/../examples

"$PROGRAM" "$examples/supper.json" > out
diff "$examples/supper.txt" out

# README.md shows that menu and its sheets.
shown() { sed -n '/^```'"$1"'$/,/^```$/p' "$examples/../README.md" | sed '1d;$d'; }
shown json | diff "$examples/supper.json" -
shown text | diff out -

"$PROGRAM" "$examples/wedding.json" > out
grep -qxF 'The old schedule starts at 14:14, but can'\''t be used:' out
grep -qxF 'The new schedule starts at 15:11 and keeps every rule.' out

"$PROGRAM" "$examples/big_wedding.json" > out
grep -qxF 'The new schedule starts at 13:15 and keeps every rule.' out

# Sheets that couldn't be written mustn't look like success.
if [ -w /dev/full ]; then
  status=0
  "$PROGRAM" "$examples/supper.json" --effort 1 > /dev/full 2> err || status=$?
  [ "$status" -eq 3 ]
  grep -q 'the output is incomplete' err
fi

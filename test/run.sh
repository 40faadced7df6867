#!/bin/sh
# Runs the built program, $PROGRAM, on the example.
set -eu
examples=$(dirname "$0")/../examples

"$PROGRAM" "$examples/wedding.json" > out
grep -qF '12 dishes due at 18:00' out

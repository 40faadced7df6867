#!/bin/sh
# Runs the built program, $PROGRAM, on the example.
set -eu
examples=$(dirname "$0")/../examples

"$PROGRAM" "$examples/wedding.json" > out
grep -qF 'The old schedule starts at 14:14' out

#!/bin/sh
# Runs the built program, $PROGRAM, in an empty folder.
set -eu

"$PROGRAM" --help | grep -q usage
"$PROGRAM" -m 'hello there' -s 1 > puzzle.svg
grep -q '</svg>' puzzle.svg

#!/bin/sh
# Runs the built program, $PROGRAM, in an empty folder.
set -eu

"$PROGRAM" --help | grep -q usage
[ "$("$PROGRAM" -m a)" = "knit knit knit knit purl knit knit knit knit knit" ]

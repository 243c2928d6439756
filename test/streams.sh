#!/bin/sh
# Sends the built program's output to what a simulated machine doesn't have: a file that the shell
# has opened, a full device and named pipes.
set -eu

# The answer doesn't take the place of a puzzle that the shell is saving.
code=0
"$PROGRAM" --seed 1 --answer both.svg > both.svg 2> err || code=$?
[ $code = 2 ]
grep -q 'need different files' err

# A hint that can't be printed is reported, as a sheet is.
code=0
"$PROGRAM" --seed 1 --hint 1 > /dev/full 2> err || code=$?
[ $code = 3 ]

# A named pipe is opened only once, since its reader stops when it's closed.
"$PROGRAM" --seed 1 --answer answer.svg > puzzle.svg
mkfifo puzzle-pipe answer-pipe
timeout 60 cat puzzle-pipe answer-pipe > piped &
timeout 60 "$PROGRAM" --seed 1 --out puzzle-pipe --answer answer-pipe
wait $!
cat puzzle.svg answer.svg | cmp - piped

#!/bin/sh
# Runs the built program, $PROGRAM, in an empty folder: each grade, with a saying and with the
# longest message. Every sheet has to be well-formed XML, or a browser would show none of it.
set -eu

longest="Happy birthday Grandma, you're a star! Love J"
for grade in easy medium hard expert; do
  "$PROGRAM" --grade $grade --seed 1 --answer saying-$grade-answer.svg \
    --hint-sheet saying-$grade-hints.svg > saying-$grade.svg
  "$PROGRAM" --grade $grade --seed 72057594037927936 --message "$longest" \
    --out longest-$grade.svg --answer longest-$grade-answer.svg --hint-sheet longest-$grade-hints.svg
  grep -q 'HAPPY BIRTHDAY GRANDMA' longest-$grade-answer.svg
done

python3 -c '
import sys, xml.etree.ElementTree as tree
assert len(sys.argv) == 25
for name in sys.argv[1:]:
    assert tree.parse(name).getroot().tag == "{http://www.w3.org/2000/svg}svg", name
' *.svg

code=0
"$PROGRAM" --message "${longest}o" > out 2> err || code=$?
[ $code = 2 ]
[ ! -s out ]
grep -q 'a scarf holds 45' err

# The answer doesn't take the place of a puzzle that the shell is saving.
code=0
"$PROGRAM" --seed 1 --answer both.svg > both.svg 2> err || code=$?
[ $code = 2 ]
grep -q 'need different files' err

# A hint that can't be printed is reported, as a sheet is.
code=0
"$PROGRAM" --seed 1 --hint 1 > /dev/full 2> err || code=$?
[ $code = 3 ]

# A named pipe is opened only once, since its reader stops when it's closed.
mkfifo puzzle-pipe answer-pipe
timeout 60 cat puzzle-pipe answer-pipe > piped &
timeout 60 "$PROGRAM" --seed 1 --out puzzle-pipe --answer answer-pipe
wait $!
cat saying-easy.svg saying-easy-answer.svg | cmp - piped

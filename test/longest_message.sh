#!/bin/sh
# Makes all three sheets at each grade, for the longest message and for a saying, and checks that
# they're well-formed. Then it checks that a message with one more character is refused.
set -eu

longest="Happy birthday Grandma, you're a star! Love J"
for grade in easy medium hard expert; do
  "$PROGRAM" --grade $grade --seed 1 --answer saying-$grade-answer.svg \
    --hint-sheet saying-$grade-hints.svg > saying-$grade.svg
  "$PROGRAM" --grade $grade --seed 72057594037927936 --message "$longest" \
    --out longest-$grade.svg --answer longest-$grade-answer.svg --hint-sheet longest-$grade-hints.svg
  grep -q 'HAPPY BIRTHDAY GRANDMA' longest-$grade-answer.svg
done

# A browser shows none of a sheet that isn't well-formed XML.
python3 -c '
import sys, xml.etree.ElementTree as tree
assert len(sys.argv) == 25
for name in sys.argv[1:]:
    assert tree.parse(name).getroot().tag == "{http://www.w3.org/2000/svg}svg", name
' *.svg

code=0
"$PROGRAM" --message "${longest}o" > out 2> err || code=$?
[ $code = 2 ]
[ ! -s out ]
grep -q 'a scarf holds 45' err

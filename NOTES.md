# Notes

## Open questions about the spec
- The spec sets no longest message, but a sheet has to be printable. A message may have 45
  characters, which is what fits on one A4 page in stitches large enough for a pencil.
- An ordinary cable crosses stitches before they're worked, which wouldn't move the message along
  the yarn. So the answer sheet has the knitter cross them just after they're worked.
- Should a hidden length stay hidden from someone who knows how scarves are made? The lengths on
  offer can run past the longest repeat, so "46 to 50" means 46 to anyone who knows the limit. A
  message of 45 characters gets that on about one seed in five, and no saying does. If only three
  are offered, as for "a a a a", it's the middle one, and "5 to 8", as for "hi hi", means 6. The
  sheet says none of this. Mending it (rule 4) would change those scarves, which people may already
  have (rule 7), so it's left as it is.
- What should become of a character that can't be seen, such as a zero-width space in a pasted
  message? It's refused like any other, so the complaint seems to read "the sampler has no , only A
  to Z". It could be named by its number, or dropped.

## Rules that must always hold
1. My scarf has exactly one mending, and it spells the message that was knitted in.
2. I can reach that mending by reasoning alone. I never have to guess at a word.
3. The grade is honest: I need the deduction that it names, and never a harder one.
4. The puzzle sheet shows all that I need, and doesn't give away an eaten stitch, the message or a
   hidden length.
5. If I knit the answer sheet, I get the mended scarf, with the message along its yarn.
6. I can tell a knit from a purl on a black and white printout.
7. The same seed and options give me the same scarf, so I can print its answer later.

## Other rules
- A message is put in capitals, with single spaces and straight apostrophes. Any other character is
  refused, and never dropped.
- A repeat is the message and one space. One with fewer than five letters gets more spaces.
- As in a knitting chart, row 1 is at the bottom and runs from right to left.
- A hidden length is one of five in a row. There are fewer if the message repeats within itself, as
  "ho ho ho" does, since a length that would fit too is never offered.
- The scarf's size goes by the longest length on offer.
- Every daisy is needed. None is on an edge, in a cable or next to another.
- A scarf with cables has at least one stitch that survives only inside a cable.
- The holes never cut the scarf in two.
- Easy and medium scarves get short sayings, and hard and expert ones get long sayings.
- The seed picks the border, and the yarn unless `--yarn` does. The yarn doesn't change the puzzle.
- The puzzle and the answer can't go to one file or pipe, even if the puzzle is printed to it. The
  puzzle is saved first.
- The exit code is 2 for a bad option or message, and 3 if a sheet can't be written.

# Notes

## Open questions about the spec
- The spec sets no longest message, but a sheet has to be printable. A message may have 45
  characters, which is what fits on one A4 page in stitches large enough for a pencil.

## Rules that must always hold
1. My scarf has exactly one mending, and it spells the message that was knitted in.
2. I can reach that mending by reasoning alone. I never have to guess at a word.
3. The grade is honest: I need the deduction that it names, and never a harder one.
4. The puzzle sheet shows all that I need, and doesn't give away an eaten stitch, the message or a
   hidden length.
5. If I knit the answer sheet, I get the mended scarf, with the message along its yarn.
6. I can tell a knit from a purl on a black and white printout.
7. The same seed and options give me the same scarf, so I can print its answer later.

# Notes

## Rules that must always hold
1. My scarf has exactly one mending, and it spells the message that was knitted in.
2. The puzzle sheet shows all that I need to reach that mending by reasoning alone. I never have to
   guess at a word.
3. The grade is honest: to finish the mending I need the deduction that it names, and never a harder
   one.
4. Only the answer sheet puts the message in writing. The hints and their sheet give places,
   stitches and counts, and a dedication that spells the message, by the rule below, is refused. The
   puzzle sheet doesn't tell an eaten stitch or a hidden length either, though someone who knows how
   scarves are made may work the length out from those on offer.
5. If I knit the answer sheet, I get the mended scarf, with the message along its yarn.
6. I can tell a knit from a purl on a black and white printout.
7. The same seed, grade and message give me the same scarf and hints, whatever else I ask for, so I
   can print its answer later.
8. Every hint is true, and follows from the puzzle sheet and the hints before it. With carrying,
   they finish the mending.
9. A mistake in naming my files never costs me a file that I had.

## Other rules

### The message
- A message is put in capitals, with single spaces and straight apostrophes. Any other character is
  refused, and never dropped, even one that can't be seen.
- A repeat is the message and one space. One with fewer than five letters gets more spaces.
- Easy and medium scarves get short sayings, and hard and expert ones get long sayings.

### The scarf
- As in a knitting chart, row 1 is at the bottom and runs from right to left. Columns count from the
  left, and are numbered on the puzzle and on the answer's chart.
- A hidden length is one of five in a row. There are fewer if the message repeats within itself, as
  "ho ho ho" does, since a length that would fit too is never offered.
- The scarf's size goes by the longest length on offer.
- A cable's stitches are crossed after they're worked. They're drawn smaller, so that they and its
  cord are both plain to see, even in charcoal.
- A scarf with cables has at least one stitch that survives only inside a cable.
- The program's own solver needs each daisy to finish at the scarf's grade. A person can sometimes
  do without one, such as that at row 12, column 4 of `-g expert -s 1`.
- The seed picks the border, and the yarn unless `--yarn` does.

### Hints
- A hint's place is where a stitch lies on the sheet, with cables crossed. A stitch such as 4.2 is
  given as it was worked.
- The hints are numbered from 1, in this order:
  1. For each wrong length on offer, shortest first, two places that disagree. The second is the
     first survivor along the yarn that disagrees with an earlier copy, and the first is the
     earliest such copy.
  2. The length, and the first stitch of every later repeat, eaten or not.
  3. Every stitch with no surviving copy, in order.
  4. For each of the answer sheet's steps, its daisies, and then what it gives.
  5. How many purls each letter of the repeat has, spaces included.
- `--hint` can't go with an option that saves a sheet.
- Above its hints, the hint sheet explains "4.2", and works a turned row, a cable and a daisy if the
  scarf has them, and for expert two pairs of daisies: one by subtracting, and one across a turn by
  adding. Those pictures are invented, and owe nothing to the message.

### The dedication
- It's centered below the scarf's number, in the same place on all three sheets. Within README.md's
  limits, it stays inside the border and touches nothing. All that's below it is drawn 3% smaller to
  make room.
- It's spaced as a message is, and is otherwise printed as it was typed. Its characters are counted
  as a reader sees them, so a letter with its accents is one, and so is an emoji.
- Unseen characters are those that Unicode calls ignorable, such as marks of direction, soft hyphens
  and zero-width spaces. They stay in the printed line, and a space that would be tidied away
  without them isn't counted. A blank Braille cell (U+2800) counts as one, and so does a Korean
  filler such as U+3164, since they take up room.
- Besides being too long or spelling the message, it's refused if:
  - it's blank, or has only spaces, unseen characters and blank Braille cells
  - it has a control character other than a tab or a line break, or one of the two that force
    letters to run one way (U+202D and U+202E)
  - it has something that an SVG file can't hold: U+FFFE, U+FFFF or bytes that aren't UTF-8
- It spells the message or saying if all the message's letters come in a row, from the start of a
  word to the end of a word, whatever spaces or signs lie between them in either text. So "For Ann,
  a friend" spells "Anna". One that only shares some words with the message is printed.
  - A word is a run of letters and digits. Any apostrophe ends one, even U+02BC.
  - Unseen characters make no difference. Ø, Ł, Đ, Ð, Ħ, ı, Æ, Œ, Þ and ß count as O, L, D, D, H, I,
    AE, OE, TH and SS.
  - Signs that are made of letters, such as ™ and Ⓐ, are read once as signs and once as letters.
  - A message with no letters, such as "?!", is looked for as it stands, between spaces or the ends
    of the line.

### Saving
- A printed puzzle can clash with another sheet too, if that's sent to the same file or pipe.
- The new files are saved in the order puzzle, answer, hint sheet. The rest are then replaced,
  printed or piped in that order.

### Complaints
- A complaint about a message names an unseen or control character, a separate accent or a blank
  Braille cell by its code, as in "the sampler has no U+200B". So does one about a hint's number:
  "2<U+200B>".
- If there's no such hint, the complaint says how many there are.
- If a dedication spells the saying, the complaint says to try another seed.
- The exit code is 2 for a bad option, message, dedication or hint number, or for one file named for
  two sheets. It's 3 if a sheet or a hint can't be written.

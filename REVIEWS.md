# Reviews

## 2027-01-06, at 4664694

### Bugs, worst first
1. **A dedication can print the whole message on the puzzle and the hint sheet,** if the two differ
   by certain accents or punctuation.

       moths -s 1 -m "Happy birthday Soren" -d "Happy birthday, Søren" -o p.svg --hint-sheet h.svg
       moths -s 1 -m "Well done JJ" -d "Well done, J.J.!" -o p.svg --hint-sheet h.svg

   - The right answer is to exit with 2 and save nothing, as it does for `Zoe` and `Zoë`. README.md
     says that a dedication is refused if it spells out the message. NOTES.md says that "capitals,
     accents and punctuation make no difference", and its rules 4 and 9 keep the message off these
     sheets. The sampler has no Ø, so `Soren` is what a giver would type.
   - It exits with 0, with no warning, and both sheets have the answer below their title.
   - These are accepted too:

     | `-m` | `-d` |
     |-|-|
     | For Michal | For Michał |
     | Well done J.J. | Well done JJ |
     | Welcome to the USA | Welcome to the U.S.A. |
     | Goodbye Ann | Good-bye, Ann |
     | You're a star | You´re a star (with U+00B4, U+02BC or a backtick) |

2. **Some expert scarves have a daisy that isn't needed.** This is minor: each still has one mending,
   and the right grade.

       moths -g expert -s 1

   - NOTES.md says "Every daisy is needed", so covering any one should leave a solver stuck.
   - This scarf can be finished with the daisy at row 12, column 4 covered, by comparing two others,
     as the sheet says to. After carrying, its only gaps are 3.5 and 8.1. The daisy at row 23,
     column 2 says that 7.5 and 8.1 were worked alike. The one at row 12, column 6 lacks two purls
     among 7.5, 8.1 and a turned 3.5. So 7.5 and 8.1 are both purls, and 3.5 shows a knit there.
   - Of the expert sayings with seeds 0 to 399, 28 have a daisy to spare, such as 29, 40, 42 and 47.
     No medium or hard scarf had one.

### Gaps, for the owner to decide
- **A hidden length can be worked out from the offer,** as rule 4 allows. With
  `-g hard -s 3 -m "Happy birthday Grandma, you're a star! Love J"` the sheet offers 46 to 50
  letters. Anyone who knows README.md's limit of 45 characters can skip the grade's deduction.
- **A dedication's type has no smallest size, and nothing warns of it.** It's usually 4.4 mm. A full
  line was 2.6 mm in Russian, 2.0 mm in Tamil and 1.8 mm in Georgian. Sixty family emoji get 0.4 mm,
  and a letter with 40 accents gets 0.3 mm.
- **A sheet that can't be saved leaves a mixed set.** `-o p.svg -a missing/a.svg` replaces p.svg and
  then exits with 3, so an earlier answer no longer matches it. The complaint names only the answer.
- **A dedication runs the way that its first letter does.** In `שרה, happy 80th from Tom & Ann!` the
  name is at the right end, and the "!" is just left of "happy".
- **A dedication of only a blank Braille cell (U+2800)** isn't called blank, and prints an empty line.

### Tried, with nothing else found
- 6,814 scarves across the four grades: 1,600 with sayings, about 4,000 with random messages of 1 to
  45 characters, and the rest with very short or repetitive ones. None failed, or took over 0.2 s.
- A separate model read each one back from its three sheets. It checked the one mending, the
  message, the grade, the daisies' counts, the chart, the written rows' stitches and every hint.
- Dedications with markup, bad UTF-8, emoji and right-to-left text. Sixty copies of each of 4,010
  characters were tried, and Chromium found no line wider than the border, in three fonts.
- Odd seeds and hint numbers, and outputs that are devices, folders or in missing folders.
- Each of a dedicated expert scarf's three sheets prints from Chromium as a PDF of one page.

Not tried: paper, wool, other browsers, Georgia, and fonts for Chinese, Hindi, Tamil or Thai.

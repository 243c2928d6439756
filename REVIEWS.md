# Reviews

## 2027-01-06, at 4664694

### Bugs, worst first
1. **A dedication can print the whole message on the puzzle and the hint sheet,** if the two differ
   by certain accents or punctuation.

       moths -s 1 -m "Happy birthday Soren" -d "Happy birthday, Søren" -o p.svg --hint-sheet h.svg
       moths -s 1 -m "Well done JJ" -d "Well done, J.J.!" -o p.svg --hint-sheet h.svg

   - The right answer is to exit with 2 and save nothing, as it does for `Zoe` and `Zoë`. README.md
     says that a dedication is refused if it spells out the message. NOTES.md says that "capitals,
     accents and punctuation make no difference", and its rules 4 and 9 keep the message off these
     sheets. The sampler has no Ø, so `Soren` is what a giver would type.
   - It exits with 0, with no warning, and both sheets have the answer below their title.
   - These are accepted too:

     | `-m` | `-d` |
     |-|-|
     | For Michal | For Michał |
     | Well done J.J. | Well done JJ |
     | Welcome to the USA | Welcome to the U.S.A. |
     | Goodbye Ann | Good-bye, Ann |
     | You're a star | You´re a star (with U+00B4, U+02BC or a backtick) |

2. **Some expert scarves have a daisy that isn't needed.** This is minor: each still has one mending,
   and the right grade.

       moths -g expert -s 1

   - NOTES.md says "Every daisy is needed", so covering any one should leave a solver stuck.
   - This scarf can be finished with the daisy at row 12, column 4 covered, by comparing two others,
     as the sheet says to. After carrying, its only gaps are 3.5 and 8.1. The daisy at row 23,
     column 2 says that 7.5 and 8.1 were worked alike. The one at row 12, column 6 lacks two purls
     among 7.5, 8.1 and a turned 3.5. So 7.5 and 8.1 are both purls, and 3.5 shows a knit there.
   - Of the expert sayings with seeds 0 to 399, 28 have a daisy to spare, such as 29, 40, 42 and 47.
     No medium or hard scarf had one.

### Gaps, for the owner to decide
- **A hidden length can be worked out from the offer,** as rule 4 allows. With
  `-g hard -s 3 -m "Happy birthday Grandma, you're a star! Love J"` the sheet offers 46 to 50
  letters. Anyone who knows README.md's limit of 45 characters can skip the grade's deduction.
- **A dedication's type has no smallest size, and nothing warns of it.** It's usually 4.4 mm. A full
  line was 2.6 mm in Russian, 2.0 mm in Tamil and 1.8 mm in Georgian. Sixty family emoji get 0.4 mm,
  and a letter with 40 accents gets 0.3 mm.
- **A sheet that can't be saved leaves a mixed set.** `-o p.svg -a missing/a.svg` replaces p.svg and
  then exits with 3, so an earlier answer no longer matches it. The complaint names only the answer.
- **A dedication runs the way that its first letter does.** In `שרה, happy 80th from Tom & Ann!` the
  name is at the right end, and the "!" is just left of "happy".
- **A dedication of only a blank Braille cell (U+2800)** isn't called blank, and prints an empty line.

### Tried, with nothing else found
- 6,814 scarves across the four grades: 1,600 with sayings, about 4,000 with random messages of 1 to
  45 characters, and the rest with very short or repetitive ones. None failed, or took over 0.2 s.
- A separate model read each one back from its three sheets. It checked the one mending, the
  message, the grade, the daisies' counts, the chart, the written rows' stitches and every hint.
- Dedications with markup, bad UTF-8, emoji and right-to-left text. Sixty copies of each of 4,010
  characters were tried, and Chromium found no line wider than the border, in three fonts.
- Odd seeds and hint numbers, and outputs that are devices, folders or in missing folders.
- Each of a dedicated expert scarf's three sheets prints from Chromium as a PDF of one page.

Not tried: paper, wool, other browsers, Georgia, and fonts for Chinese, Hindi, Tamil or Thai.

## 2027-01-06, a second look, at 88bbde7
This looks where the review above didn't. The code hasn't changed since, so its two bugs stand.

### Bugs
1. **A dedication's length counts characters that can't be seen,** so a line of 60 can be refused.
   This is minor: it needs a nearly full line, and no wrong sheet is made. In bash:

       line="For Zoe and Renee, from Bjorn, at Chloe's cafe, 6 Jan. 2027!"
       moths -s 7 -d "$line"$'\xe2\x80\x8e' --hint 2

   - The right answer is `2 of 3: Carrying leaves no gaps.`, as it is for the line alone. NOTES.md
     says that characters "are counted as a reader sees them", and a reader sees 60. The extra one
     is a left-to-right mark (U+200E), which is allowed in a dedication and can come with a paste.
   - It exits with 2, and says "the dedication has 61 characters, and the limit is 60". Nothing
     tells the giver what the 61st is.
   - These are counted too: other marks of direction (U+200F, U+061C, U+202A and U+202C), a soft
     hyphen, a zero-width space, a word joiner and a byte order mark.

### Gaps, for the owner to decide
- **Two different scarves can have the same heading.** With `-g medium -s 5`, the messages
  `Happy birthday, Gran!` and `Happy birthday Gran!` are both "Scarf no. 5 · Medium", but their
  second hints have no gap in common. A giver who later mistypes the message, or leaves out `-m`,
  gets another scarf's hints and answer with no warning. README.md does say to give the same one.
- **A very short message can be read without the grade's deduction,** though the mending needs it.
  Row 1 of `-g expert -s 50 -m Hi` spells HI with no hole, and the daisies give only stitches of the
  spaces after it. `-s 17 -m Love` has no hole in its first repeat, and nor do 18 other seeds below
  300. No saying had a whole copy.
- **A dedication can be refused by chance.** With no seed or message, `-d "For Ann. You belong here"`
  was refused in 23 of 640 runs, since it holds one of the sayings. `-s 4` shows it. The complaint
  doesn't say that another try would work. This belongs with the open question in NOTES.md.
- **A clash of new file names is refused only after sheets are saved.**
  `-o p.svg -a x.svg --hint-sheet x.svg` replaces an earlier p.svg, saves the answer, and then exits
  with 2. If the earlier puzzle's seed was random and it wasn't printed, it's lost.
- **A number after a Hebrew or Arabic name moves in front of it,** even in an English dedication.
  `For سارة 6 Jan. 2027` shows "For 6", the name, and then "Jan. 2027". That's Unicode's usual
  order, and a U+200E after the name prevents it, but the ticket says "as I typed them".

### Tried, with nothing else found
- 18,000 scarves, with sayings and 14 everyday messages at every grade, read back by a separate
  model. Each is in one piece, and has its daisies clear of edges, cables and each other. Each with
  cables has a stitch that survives only inside one.
- About 14,000 meant to defeat the search: every message of one or two characters, each character
  repeated up to 45 times, and repetitive messages with one stitch changed. None failed or took a
  second, and the answer's reasoning stayed on the page wherever that was measured.
- Saving through links, link loops, named pipes and descriptors, with closed streams, and with a
  write cut short. After 300 runs with an interrupt on a timer, and 40 at once to the same files, no
  sheet was cut short. Runs at once can leave a mixed set.
- Options that are repeated, joined or empty, values that look like options, and other locales.
- 1,000 dedications made of XML fragments came back as typed. Flags, keycaps, skin tones, Korean,
  Hindi and Thai were counted rightly at 60 and 61.
- The height of 20,538 characters in Chromium, in the fonts that were installed. Only one reaches
  the line above the dedication: U+23B7, a piece of a root sign that no giver is likely to use.
- Three sheets of a dedicated expert scarf, each one page as a PDF on A3, A4, A5, Letter and
  sideways A4. I checked the hint sheet's five worked pictures by hand. Charcoal has only grays.

Not tried: the same as above, and files that the user has no permission to write.

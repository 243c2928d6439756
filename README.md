# Letters the Moths Ate

`moths` is a command that makes printable puzzles, to solve yourself or to give as a present. Each
puzzle is a picture of a moth-eaten scarf with a message knitted into it. The message repeats along
the yarn, so you can mend the holes with a pencil, stitch by stitch, and then read it. The rules are
on the sheet.

A separate answer sheet has the message, the reasoning, and a chart and written rows to knit the
scarf from.

## Make a puzzle and its answer
Build the program, and then name a file for each sheet:

    stet build -o moths
    ./moths --seed 7 --out puzzle.svg --answer answer.svg

Open the two files in a browser to print them. Each is an A4 page, which shrinks a little to fit US
Letter. Without `--out`, the puzzle goes to standard output.

The seed picks the scarf and a kind saying to knit into it. If you leave it out, you get a random
one. Either way, it's printed on the sheet as the scarf's number. To get an answer later, run the
same command with that `--seed` and with `--answer`.

### Make it a present
    ./moths --message 'Happy birthday, Gran!' --dedication 'For Zoë, on her 80th' \
      --grade medium --yarn heather --out gift.svg --answer gift-answer.svg

- `--message` knits your own words in place of a saying. They can have up to 45 characters, from A
  to Z, spaces and `. , ' ! ?`.
- `--dedication` prints one line of up to 60 characters below the title of every sheet. It isn't
  knitted, so it can have small letters, digits, accents, signs and any alphabet that your browser
  has a font for.
- `--yarn` chooses the colors, and `charcoal` is black and white. `--help` lists the others.
- `--grade` says how hard the puzzle is. It's easy unless you choose another.

| Grade | The hardest deduction that it needs | Cables |
|-|-|-|
| easy | Carry a stitch from one repeat to another | |
| medium | Count around a daisy, for a stitch that's eaten in every repeat | |
| hard | Find the repeat's length, by ruling out the others on offer | 2 over 2 |
| expert | Compare two daisies, when neither is enough alone. The length is hidden too | 3 over 3 |

### Get a hint
`--hint N` prints one hint in place of the puzzle. Give it the scarf's `--seed`, and the same
`--grade` and `--message` that made the scarf:

    ./moths --grade expert --seed 7 --hint 10

This prints `10 of 25: 14.5 is a purl.`, which is about the fifth stitch of the fourteenth letter.

The hints never put the message in writing. They rule out the wrong lengths, say where the repeat
starts again and what carrying leaves, and then go through the daisies. The last one counts each
letter's purls, to help you find a slip.

`--hint-sheet` saves them all on one page, below some worked examples. Cover them with paper, and
slide it down a hint at a time.

    ./moths --grade expert --seed 7 --out expert.svg --hint-sheet expert-hints.svg

## Limits
### Messages and dedications
- A very short message may be readable before the mending is done. With `-g expert -s 50 -m Hi`, row
  1 spells it with no hole.
- Whoever solves the puzzle sees the dedication, so it's refused if it spells out the whole message,
  whatever its capitals, accents, spaces and signs. `Søren` spells `Soren`, and `Gran's` spells
  `Gran`. Other spellings, such as `Mueller` for `Müller`, aren't caught.
- `--hint` checks a dedication too, and doesn't print it.
- A dedication runs the way that its first letter does. One that begins with a Hebrew or Arabic name
  runs from right to left, even if the rest is in English.
- Its type shrinks if the line is wide or has piled-up accents, and has no smallest size, so it can
  become too small to read.
- Unseen characters, such as marks of direction, don't count toward its 60.
- A long run of the filler U+115F or U+1160 counts as one character, and can push the dedication
  over the border.

### When a run fails
If two sheets' names clash, or a name is a folder or is in a missing folder, no puzzle is printed,
and every file that was already there stays as it was. But a failed run can still leave things
behind:
- It can leave new files, since those are saved first. They may not match the sheets that you
  already had.
- It can leave a mix of old and new sheets if it's stopped, or if writing fails partway, as when the
  disk fills or a pipe can't be written. Each saved file is whole, but an earlier puzzle may have
  been replaced, and a printed one may be cut short.
- It leaves an empty file after `> puzzle.svg`, since the shell empties that before `moths` starts.
  `--out` doesn't have this problem.

If the search for a scarf ever gives up, the program says so and exits with 1.

## What is proved, and what is only tested
A proof covers every scarf, and a test covers only those that it tries. The proofs are about the
scarf as data. They stop where it's drawn or put into words, and they don't say that a run finishes.

### Proved
- When the program's own solver finishes a scarf, no other mending fits the stitches, the daisies
  and the lengths on offer. That doesn't depend on guessing at words.
- Each step of its reasoning follows from the surviving stitches, the lengths on offer, the steps
  before it, and the one or two daisies that it names. After the last, only the message is left.
- When a hint rules out a length, the two stitches that it names both survive, and no repeat of that
  length could show both.
- The hints are right about how long the repeat is, every place where it starts again, and which
  stitches have no surviving copy. The daisies that they name are there, and the stitches that they
  give are right.
- A daisy counts each cell that touches it, once, and no other.
- Without cables, the yarn starts at the bottom right, and runs unbroken through each row in turn.
- No two letters share a pattern.
- Once a seed is given, the scarf is made without the clock or any other source of chance.
- With a dedication, no sheet or hint comes out until two checks have passed: one for text that
  can't be used, and one for giving the message away. What they refuse is only tested, and so is
  that the line they check is the one printed.

### Checked on every scarf
The program checks these as it runs, and it's proved that no scarf can be made without the check.
- The message mends it, and the solver finishes it. So it has exactly one mending.
- Its reasoning uses the grade's deduction, and no harder one.
- The holes don't cut it in two.

### Only tested
- Tests check that the stitches spell what you typed. The proofs start from the stitches that the
  message was turned into, and would hold even if those were the wrong ones.
- A separate brute-force model checks what a cable does, and which rows show their stitches
  reversed, since the proofs share those ideas with the code. It also checks that a lower grade's
  deductions aren't enough.
- Tests check that a scarf is found at all, for every saying and for many other messages.
- Tests check that the program's own solver needs each daisy to finish at the scarf's grade, though
  on some expert scarves a person can do without one. They also check that each daisy is clear of
  the edges, the cables and other daisies.
- Tests read back the puzzle sheet's stitches, daisies, cables, lengths, arrows, key, sampler, rules
  and column numbers. It's drawn from the puzzle alone, which holds neither the message nor the
  eaten stitches.
- Tests knit the answer sheet's written rows on simulated needles, compare that with the chart, and
  follow the printed steps with the model. Nobody has tried it with real wool.
- The model checks the rest of the hints: that none is missing, their order and words, which two
  stitches rule out a length, and the counts of purls. It works each out from the printed sheets,
  checks that it follows from those before, and mends the scarf by them.
- Tests uncover each hint on the hint sheet alone, check that the rest of that sheet is the same for
  every message, and work its examples again.
- Tests measure the colors that each sheet draws with, to see that it works in black and white. A
  script has Chromium draw all three, measures every stitch and cable's cord in gray, and checks
  that no cord touches its stitches.
- That script also looks for words that collide or cross the border, in the sheet's font and three
  that a browser may fall back on, where they're installed. Georgia, which is the first choice,
  hasn't been measured. An old browser may let a wide font run into the border.
- Tests read the dedication back from all three sheets, and check that the rest is as it would be
  without one, apart from being drawn smaller. Another script measures its ink in those four fonts,
  with the widest letters and piled-up accents, and checks that it touches nothing. Widths for
  alphabets that those fonts lack, such as Chinese, Hindi and Thai, are estimates.
- A separate model checks that a dedication is refused just when it spells the message, on lines of
  mixed letters, accents, signs and unseen characters.
- Tests check that later versions give a seed the same scarf. The sayings are pinned, and so are 224
  scarves, with every length of message at every grade. They also check that asking for hints
  changes neither of the other sheets.
- Scripts check that no sheet lands on top of another, whatever their files are called, and that a
  mistake in a name costs no file. They try every mix of a dozen good and bad names for the three
  sheets.

## Working on it
SPEC.md is the owner's brief, and NOTES.md has the rules that neither it nor this page gives. The
command starts in src/main.stet. Most tests are beside the module that they check, and the scripts
in test/ try the built program. A change has to pass both of these:

    stet prove --thorough
    stet test --thorough --scripts

The two scripts that need Chromium are skipped if it isn't installed. If a test in src/pinned.tests
fails, people can no longer print the answers to scarves that they already have, so mend the code
and not the test.

# Letters the Moths Ate

`moths` makes printable puzzles. Each is an A4 SVG sheet with a moth-eaten scarf, which you mend
with a pencil to read the message knitted into it. The rules are on the sheet. A separate answer
sheet has the message, the reasoning, and a chart and written rows to knit the scarf from.
If you're stuck, there are hints, which never put the message in writing.

Build it with `stet build -o moths`, and then:

    ./moths > puzzle.svg
    ./moths --grade expert --seed 7 --out puzzle.svg --answer answer.svg
    ./moths --message "Happy birthday, Gran!" --grade medium --yarn charcoal > gift.svg
    ./moths --dedication "For Zoë, on her 80th" --out puzzle.svg --answer answer.svg
    ./moths --grade expert --seed 7 --out puzzle.svg --hint-sheet hints.svg
    ./moths --grade expert --seed 7 --hint 10

Open a sheet in a browser to print it. It shrinks a little to fit US Letter.

- Without `--message`, the seed picks a saying. Your own can have up to 45 characters: A to Z,
  spaces and `. , ' ! ?`.
- `--dedication` prints one line below the title of every sheet. It isn't knitted, so it can have
  small letters, digits, accents, signs and any alphabet that your browser has a font for, up to 60
  characters. Unseen ones, such as marks of direction, don't count. `--hint` checks it too, and
  doesn't print it.
- The solver sees the dedication, so it's refused if it spells out the whole message, whatever its
  capitals, accents, spaces and signs. `Søren` spells `Soren`, and `Gran's` spells `Gran`. Other
  spellings, such as `Mueller` for `Müller`, aren't caught.
- The seed is printed as the scarf's number. To get an answer later, run the same command with that
  `--seed` and `--answer`.
- `--hint N` prints one hint in place of the puzzle. Give it the scarf's `--seed`, and the same
  `--grade` and `--message`. The hints rule out the wrong lengths, say where the repeat starts again
  and what carrying leaves, and then go through the daisies. The last counts each letter's purls, to
  help you find a slip.
- `--hint-sheet` saves them all on one page, below some worked examples. Cover them with paper, and
  slide it down a hint at a time.
- `--yarn` chooses the colors, and `charcoal` uses none. `--help` lists the rest.

If two sheets' names clash, or a name is a folder or is in a missing folder, no puzzle is printed,
and every file that was already there stays as it was. A failed run can still leave these behind:
- New files, which are saved first. They may not match the sheets that you already had.
- A mix of old and new sheets, if writing fails partway, as when the disk fills or a pipe can't be
  written, or if the run is stopped. Each saved file is whole, but an earlier puzzle may have been
  replaced, and a printed one may be cut short.
- An empty file after `> puzzle.svg`, since the shell empties it before `moths` starts. `--out`
  doesn't.

| Grade | The hardest deduction that it needs | Cables |
|-|-|-|
| easy | Carry a stitch from one repeat to another | |
| medium | Count around a daisy, for a stitch that's eaten in every repeat | |
| hard | Find the repeat's length, by ruling out the others on offer | 2 over 2 |
| expert | Compare two daisies, when neither is enough alone. The length is hidden too | 3 over 3 |

## How sure it is
The proofs are about the scarf as data. They stop where it's drawn or put into words, and they don't
say that a run finishes.

**Proved**
- When the program's own solver finishes a scarf, no other mending fits the stitches, the daisies
  and the lengths on offer. That doesn't depend on guessing at words.
- Each step of its reasoning follows from the surviving stitches, the lengths on offer, the steps
  before it, and the one or two daisies that it names. After the last, only the message is left.
- When a hint rules out a length, the two stitches that it names both survive, and no repeat of that
  length could show both.
- The hints are right about how long the repeat is, every place where it starts again, and which
  stitches have no surviving copy. The daisies that they name are there, and the stitches that they
  give are right.
- A daisy counts each cell that touches it, once, and no other.
- Without cables, the yarn starts at the bottom right, and runs unbroken through each row in turn.
- No two letters share a pattern.
- Once a seed is given, the scarf is made without the clock or any other source of chance.
- With a dedication, no sheet or hint comes out until two checks have passed: one for text that
  can't be used, and one for giving the message away. What they refuse is only tested, and so is
  that the line they check is the one printed.

**Checked on every scarf,** with a proof that no scarf can be made without the check
- The message mends it, and the solver finishes it. So it has exactly one mending.
- Its reasoning uses the grade's deduction, and no harder one.
- The holes don't cut it in two.

**Only tested**
- That the stitches spell what you typed. The proofs start from the stitches that the message was
  turned into, and would hold even if those were the wrong ones.
- What a cable does, and which rows show their stitches reversed. The proofs share those ideas with
  the code, so they're tested against a separate brute-force model. So is the fact that a lower
  grade's deductions aren't enough.
- The puzzle sheet. Tests read back its stitches, daisies, cables, lengths, arrows, key, sampler and
  rules, and its column numbers. It's drawn from the puzzle alone, which holds neither the message
  nor the eaten stitches.
- The answer sheet. Tests knit the written rows on simulated needles, compare that with the chart,
  and follow the printed steps with the model. Nobody has tried it with real wool.
- The rest of the hints: that none is missing, their order and words, which two stitches rule out a
  length, and the counts of purls. The model works each out from the printed sheets, checks that it
  follows from those before, and mends the scarf by them.
- The hint sheet. Tests uncover each hint alone, check that the rest of the sheet is the same for
  every message, and work its examples again.
- Black and white. Tests measure the colors that each sheet draws with. test/stitches_and_words_are_legible.py has Chromium
  draw all three, measures every stitch and cable's cord in gray, and checks that no cord touches
  its stitches. It's skipped if there's no Chromium.
- That the words fit. test/stitches_and_words_are_legible.py looks for any that collide or cross the border, in the sheet's
  font and three that a browser may fall back on, where they're installed. Georgia, which is the
  first choice, hasn't been measured. An old browser may let a wide font run into the border.
- The dedication. Tests read it back from all three sheets, and check that the rest is as it would
  be without one, apart from being drawn smaller. test/dedication_touches_nothing.py measures its ink in those four
  fonts, with the widest letters and piled-up accents, and checks that it touches nothing. Widths
  for alphabets that those fonts lack, such as Chinese, Hindi and Thai, are estimates.
- That a dedication is refused just when it spells the message. Tests try the rule on lines of mixed
  letters, accents, signs and unseen characters, against a separate model.
- That later versions give a seed the same scarf. The sayings are pinned, and so are 224 scarves,
  with every length of message at every grade. Asking for hints changes neither of the other sheets.
- That every daisy is needed, and is clear of the edges, the cables and other daisies. The test goes
  by the program's own solver, and on some expert scarves a person can do without one.
- That no sheet lands on top of another, whatever their files are called.
- That a mistake in a name costs no file. test/bad_name_costs_no_file.py tries every mix of a dozen good and bad
  names for the three sheets.
- That a scarf is found at all. If the search ever gives up, it says so and exits with 1.

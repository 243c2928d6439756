# Letters the Moths Ate

`moths` makes printable puzzles. Each is an A4 SVG sheet with a moth-eaten scarf, which you mend
with a pencil to read the message knitted into it. The rules are on the sheet. A separate answer
sheet has the message, the reasoning, and a chart and written rows to knit the scarf from.

Build it with `stet build -o moths`, and then:

    ./moths > puzzle.svg
    ./moths --grade expert --seed 7 --out puzzle.svg --answer answer.svg
    ./moths --message "Happy birthday, Gran!" --grade medium --yarn charcoal > gift.svg

Open a sheet in a browser to print it. It shrinks a little to fit US Letter.

- Without `--message`, the seed picks a saying. Your own can have up to 45 characters: A to Z,
  spaces and `. , ' ! ?`.
- The seed is printed as the scarf's number. To get an answer later, run the same command with that
  `--seed` and `--answer`.
- `--yarn` chooses the colors, and `charcoal` uses none. `--help` lists the rest.

| Grade | The hardest deduction that it needs | Cables |
|-|-|-|
| easy | Carry a stitch from one repeat to another | |
| medium | Count around a daisy, for a stitch that's eaten in every repeat | |
| hard | Find the repeat's length, by ruling out the others on offer | 2 over 2 |
| expert | Compare two daisies, when neither is enough alone. The length is hidden too | 3 over 3 |

## How sure it is
**Proved**
- Whatever the solver finds is the only mending that the stitches, daisies and lengths allow. It
  knows nothing about words.
- No two letters share a pattern.

**Checked on every scarf,** with a proof that no scarf can be made without the check
- The message mends it, and the solver finishes it. So it has exactly one mending.
- The solver's hardest deduction is the grade's.

**Only tested**
- The proofs share their idea of turns, cables and a daisy's neighbors with the code. Those are
  tested against a separate brute-force model, as is the fact that a lower grade's deductions
  aren't enough.
- The pictures. Tests read the stitches back from both sheets, knit the written rows on simulated
  needles, and measure the contrast of knits and purls in gray. Nobody has tried it with real wool.
- That a seed always gives the same scarf.
- That a scarf is found at all. If the search ever gives up, it says so and exits with 1.

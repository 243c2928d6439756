// The sheet that a solver is handed. It's drawn from the puzzle alone, and never sees the answer.
import random
import ./page { Edition }
import ./puzzle { Puzzle }
import ./scarf_picture
import ./solver { Deduction }

pub fn draw(puzzle: Puzzle, edition: Edition) -> Text {
  var rng = random.new(edition.seed)
  page.sheet(edition, challenge(edition.grade.needs), [
    scarf_picture.draw(puzzle, edition.yarn, page.left - 10, page.top, 1170, 1820, edit rng),
  ])
}

table challenge(hardest: Deduction) -> Str {
  :carry           => "carry stitches from one repeat to another"
  :count_daisy     => "count around the daisies"
  :find_length     => "find the hidden repeat"
  :compare_daisies => "play one daisy off against another"
}

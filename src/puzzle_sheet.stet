// The sheet that a solver is handed. It's drawn from the puzzle alone, and never sees the answer.
import random
import ./page
import ./puzzle { Puzzle }
import ./scarf_picture
import ./thread { Yarn }

pub fn draw(puzzle: Puzzle, yarn: Yarn, seed: Size) -> Text {
  var rng = random.new(seed)
  page.sheet("Letters the Moths Ate", yarn, [
    scarf_picture.draw(puzzle, yarn, 190, 400, 1180, 1800, edit rng),
  ])
}

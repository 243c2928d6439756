// Designs a scarf for a message. This only proposes puzzles, and Scarf.checked decides.
import random { Rng }
import ./knitting { Layout }
import ./moths { Fabric }
import ./puzzle { LetterCount, Puzzle }
import ./sampler { Message, stitches_of }
import ./scarf { Grade, Scarf }
import ./solver { solve }

pub type NoScarfFound {}

const max_attempts = 5000

pub fn design(message: Message, grade: Grade, edit rng: Rng) -> Scarf {
  claim if succeeds { result.message == message and result.grade == grade }

  for _ in 0..max_attempts {
    puzzle = propose(message, grade, edit rng) else continue
    if Scarf.checked(puzzle, message, grade) is some(scarf) { return scarf }
  }

  fail NoScarfFound {}
}

// Each size holds about three repeats, or more. A row holds a whole number of letters.
table layout_for(letters: Int) -> Layout {
  0..=14  => Layout { width: 10, rows: 22 }
  15..=22 => Layout { width: 15, rows: 24 }
  23..=32 => Layout { width: 15, rows: 30 }
  else    => Layout { width: 20, rows: 30 }
}

data Recipe {
  eaten_percent: Int,
  lost_patches: Size = 0,  // how many groups of stitches are eaten in every repeat
  patch_size: Size = 0,
}

table recipe_for(grade: Grade) -> Recipe {
  :easy   => Recipe { eaten_percent: 30 }
  :medium => Recipe { eaten_percent: 32, lost_patches: 3, patch_size: 2 }
}

fn propose(message: Message, grade: Grade, edit rng: Rng) -> Puzzle? {
  recipe = recipe_for(grade)
  var fabric = Fabric(layout_for(message.size), stitches_of(message))

  // A short message has many copies, so each stitch that it loses takes a lot of the scarf.
  for _ in 0..min(recipe.lost_patches, message.size.ceil_div(4)) {
    fabric.lose_patch(recipe.patch_size, edit rng)
  }

  lengths = Lengths { shortest: message.size, longest: message.size }
  daisies = sew_everywhere(edit fabric, edit rng)
  if not is_within_grade(fabric, lengths, grade) { return none }
  for cell in daisies {
    fabric.unpick_daisy(cell)
    if not is_within_grade(fabric, lengths, grade) { fabric.sew_daisy(cell) }
  }

  if not fabric.is_in_one_piece() { return none }
  fabric.eat_holes(recipe.eaten_percent, edit rng)
  puzzle_of(fabric, lengths)
}

// Sews on as many daisies as will fit around the lost stitches, and returns their cells.
fn sew_everywhere(edit fabric: Fabric, edit rng: Rng) -> List<Size> {
  var cells = List.filled_by(fabric.marks.size, cell => cell), daisies = List<Size>()
  rng.shuffle(edit cells)
  for cell in cells {
    if not fabric.suits_daisy(cell) { continue }
    fabric.sew_daisy(cell)
    daisies.push(cell)
  }

  daisies
}

data Lengths { shortest: LetterCount, longest: LetterCount }

fn puzzle_of(fabric: Fabric, lengths: Lengths) -> Puzzle {
  Puzzle {
    layout: fabric.layout,
    marks: fabric.marks,
    shortest: lengths.shortest,
    longest: lengths.longest,
  }
}

fn is_within_grade(fabric: Fabric, lengths: Lengths, grade: Grade) -> Bool {
  solve(puzzle_of(fabric, lengths)) is some(solution) and Int(solution.hardest) <= Int(grade.needs)
}

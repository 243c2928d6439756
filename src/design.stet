// Designs a scarf for a message. This only proposes puzzles, and Scarf.checked decides.
import random { Rng }
import ./knitting { Cable, Layout }
import ./moths { Fabric }
import ./puzzle { LetterCount, Puzzle }
import ./sampler { Message, min_letters, stitches_of, stitches_per_letter }
import ./scarf { Grade, Scarf }
import ./solver { Deduction, solve }

pub type NoScarfFound {}

const max_attempts = 5000

// How many lengths a solver has to choose from, when the true one is hidden.
const max_lengths = 5

pub fn design(message: Message, grade: Grade, edit rng: Rng) -> Scarf {
  claim if succeeds { result.message == message and result.grade == grade }

  lengths =
    offered_lengths(message, if recipe_for(grade).hides_length { max_lengths } else { 1 }, edit rng)
  for _ in 0..max_attempts {
    puzzle = propose(message, lengths, grade, edit rng) else continue
    if Scarf.checked(puzzle, message, grade) is some(scarf) { return scarf }
  }

  fail NoScarfFound {}
}

data Lengths { shortest: LetterCount, longest: LetterCount }

// Returns a run of at most `count` lengths, with the true one anywhere among them.
fn offered_lengths(message: Message, count: Int, edit rng: Rng) -> Lengths {
  var shortest = message.size, longest = message.size
  while shortest > min_letters
      and message.size - shortest < count - 1
      and can_rule_out(message, shortest - 1) {
    shortest -= 1
  }

  while longest - message.size < count - 1 and can_rule_out(message, longest + 1) { longest += 1 }

  size = min(count, longest - shortest + 1)
  first = rng.between(shortest, min(message.size, longest - size + 1))
  Lengths { shortest: first, longest: first + size - 1 }
}

// "HO HO HO " repeats after 6 letters as truly as after 9, so no stitch could tell those apart.
fn can_rule_out(message: Message, length: Size) -> Bool {
  any at in 0..message.size { message[at] != message[(at + length) % message.size] }
}

// Cables climb the scarf on alternate sides. Each lies across the join of two letters, and is on a
// row that's worked from the front, as a knitter would expect.
fn cables_for(layout: Layout, group_size: Size) -> List<Cable> {
  var cables = List<Cable>()
  for row in 2..layout.rows - 1 by 4 {
    middle = if cables.size % 2 == 0 {
      stitches_per_letter
    } else {
      layout.width - stitches_per_letter
    }

    cables.push(Cable { first_cell: row * layout.width + middle - group_size, group_size })
  }

  cables
}

// Each size holds about three repeats, or more, and a row holds a whole number of letters. It goes
// by the longest length on offer, so that it can't hint at the true one.
table layout_for(letters: Int) -> Layout {
  0..=14  => Layout { width: 10, rows: 22 }
  15..=22 => Layout { width: 15, rows: 24 }
  23..=32 => Layout { width: 15, rows: 30 }
  else    => Layout { width: 20, rows: 30 }
}

data Recipe {
  eaten_percent: Int,
  lost_patches: Size = 0,  // how many groups of stitches are eaten in every repeat
  patch_size: Size = 0,
  hides_length: Bool = false,
  cable_group: Size? = none,  // how many stitches cross over as many others
}

table recipe_for(grade: Grade) -> Recipe {
  :easy   => Recipe { eaten_percent: 27 }
  :medium => Recipe { eaten_percent: 28, lost_patches: 3, patch_size: 2 }
  :hard   => Recipe { eaten_percent: 29, lost_patches: 4, patch_size: 2, hides_length: true, cable_group: 2 }
  :expert => Recipe { eaten_percent: 30, lost_patches: 4, patch_size: 3, hides_length: true, cable_group: 3 }
}

fn propose(message: Message, lengths: Lengths, grade: Grade, edit rng: Rng) -> Puzzle? {
  recipe = recipe_for(grade)
  var layout = layout_for(lengths.longest)
  if recipe.cable_group is some(group_size) { layout.cables = cables_for(layout, group_size) }
  var fabric = Fabric(layout, stitches_of(message))

  // A short message has many copies, so each stitch that it loses takes a lot of the scarf.
  for _ in 0..min(recipe.lost_patches, message.size.ceil_div(4)) {
    fabric.lose_patch(recipe.patch_size, edit rng)
  }

  fabric.strand_in_cable(edit rng)
  daisies = sew_everywhere(edit fabric, edit rng)
  if not is_within_grade(fabric, lengths, grade) { return none }

  // Keep only the daisies that the solver needs, and by preference those that take some thought.
  for cell in daisies.sorted_by(cell => not fabric.is_giveaway(cell)) {
    fabric.unpick_daisy(cell)
    if not is_within_grade(fabric, lengths, grade) { fabric.sew_daisy(cell) }
  }

  // Most attempts at the top grade turn out too easy, so find that out before the slow part.
  if hardest_needed(fabric, lengths) != grade.needs or not fabric.is_in_one_piece() { return none }
  fabric.eat_holes(recipe.eaten_percent, edit rng)
  puzzle_of(fabric, lengths)
}

// Sews on as many daisies as will fit around the lost stitches, and returns their cells.
fn sew_everywhere(edit fabric: Fabric, edit rng: Rng) -> List<Size> {
  var cells = fabric.cells(), daisies = List<Size>()
  rng.shuffle(edit cells)
  for cell in cells {
    if not fabric.suits_daisy(cell) { continue }
    fabric.sew_daisy(cell)
    daisies.push(cell)
  }

  daisies
}

fn puzzle_of(fabric: Fabric, lengths: Lengths) -> Puzzle {
  Puzzle {
    layout: fabric.layout,
    marks: fabric.marks,
    shortest: lengths.shortest,
    longest: lengths.longest,
  }
}

fn hardest_needed(fabric: Fabric, lengths: Lengths) -> Deduction? {
  solve(puzzle_of(fabric, lengths))?.hardest
}

fn is_within_grade(fabric: Fabric, lengths: Lengths, grade: Grade) -> Bool {
  hardest_needed(fabric, lengths) is some(hardest) and Int(hardest) <= Int(grade.needs)
}

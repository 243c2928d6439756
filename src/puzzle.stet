// All that a solver is told, and what counts as a mending.
import ./knitting { Layout }
import ./sampler { stitches_per_letter }
import ./stitch { Stitch }

// What can be seen in a cell. A daisy hides the stitch beneath it, and gives the number of purls
// that show in the cells around it once the scarf is mended.
pub type Mark = whole(Stitch) | eaten | daisy(Size)

// How many letters a repeat has.
pub type LetterCount = Int where 1 <= it <= 1000

// The repeat has from `shortest` to `longest` letters. They're equal unless its length is hidden.
pub data Puzzle { layout: Layout, marks: List<Mark>, shortest: LetterCount, longest: LetterCount }

pub fn Puzzle.hides_length(self) -> Bool { @shortest != @longest }

// Whether a scarf that's knitted from `repeat` agrees with everything on the puzzle sheet.
pub spec fn is_mending(puzzle: Puzzle, repeat: [Stitch]) -> Bool {
  repeat.size % stitches_per_letter == 0
    and puzzle.shortest <= repeat.size / stitches_per_letter <= puzzle.longest
    and every cell, mark in puzzle.marks { agrees(puzzle.layout, repeat, cell, mark) }
}

// Whether `repeat` has a length on offer and agrees with the stitches, whatever the daisies say.
pub spec fn fits_survivors(puzzle: Puzzle, repeat: [Stitch]) -> Bool {
  repeat.size % stitches_per_letter == 0
    and puzzle.shortest <= repeat.size / stitches_per_letter <= puzzle.longest
    and every cell, mark in puzzle.marks {
      if mark is :whole(_) { agrees(puzzle.layout, repeat, cell, mark) }
    }
}

pub spec fn is_daisy(puzzle: Puzzle, cell: Size) -> Bool {
  cell < puzzle.marks.size and puzzle.marks[cell] is :daisy(_)
}

pub spec fn fits_cell(puzzle: Puzzle, cell: Size, repeat: [Stitch]) -> Bool {
  repeat.size > 0
    and cell < puzzle.marks.size
    and agrees(puzzle.layout, repeat, cell, puzzle.marks[cell])
}

pub spec fn agrees(layout: Layout, repeat: [Stitch], cell: Size, mark: Mark) -> Bool {
  match mark {
    :whole(stitch) => layout.shown(repeat, cell) == stitch
    :eaten => true
    :daisy(purls) =>
      layout.around(cell).count(other => layout.shown(repeat, other) == :purl) == purls
  }
}

pub fn Puzzle.is_mended_by(self, repeat: [Stitch]) -> Bool {
  claim result == is_mending(self, repeat)

  if repeat.size % stitches_per_letter != 0 { return false }
  if not (@shortest <= repeat.size / stitches_per_letter <= @longest) { return false }
  for cell, mark in @marks {
    match mark {
      :whole(stitch) => if @layout.shown(repeat, cell) != stitch { return false }
      :eaten => {}
      :daisy(purls) => if @layout.purls_around(repeat, cell) != purls { return false }
    }
  }

  true
}

// Mends a scarf as a person would, by the easiest deduction that works at each point. It never
// tries a stitch to see what happens, so whatever it finds is the only mending there can be.
import ./puzzle { Puzzle, is_mending }
import ./sampler { stitches_per_letter }
import ./stitch { Stitch }

// From the easiest to the hardest.
pub type Deduction =
  | carry        // copy a stitch from another repeat
  | find_length  // rule out each length at which two surviving stitches would disagree

pub data Solution { repeat: List<Stitch>, hardest: Deduction }

// The stitches of one repeat, as far as they've been found.
type Known = List<Stitch?>

spec fn is_part_of(known: [Stitch?], repeat: [Stitch]) -> Bool {
  known.size == repeat.size
    and every slot, found in known { found is none or found == repeat[slot] }
}

// Returns none if the deductions run out before the scarf is mended. It takes it on trust that the
// puzzle has a mending at all.
pub fn solve(puzzle: Puzzle) -> Solution? {
  claim every repeat: List<Stitch> {
    if result is some(solution) and is_mending(puzzle, repeat) { solution.repeat == repeat }
  }

  known = try carry_at_only_length(puzzle)
  hardest: Deduction = if puzzle.hides_length() { :find_length } else { :carry }
  Solution { repeat: try completed(known), hardest }
}

// Gathers the surviving stitches into one repeat. Returns none if two of them disagree.
fn carry(puzzle: Puzzle, repeat_size: Size) -> Known? {
  require repeat_size > 0
  claim every repeat: List<Stitch> {
    if is_mending(puzzle, repeat) and repeat.size == repeat_size {
      result is some(known) and is_part_of(known, repeat)
    }
  }

  var known: Known = List.filled(repeat_size, none)
  for cell, mark in puzzle.marks {
    invariant known.size == repeat_size
    invariant every repeat: List<Stitch> {
      if is_mending(puzzle, repeat) and repeat.size == repeat_size { is_part_of(known, repeat) }
    }

    :whole(shown) = mark else continue
    slot = puzzle.layout.slot_of(cell, repeat_size)
    worked = puzzle.layout.facing(cell, shown)
    if known[slot] is some(earlier) and earlier != worked { return none }
    known[slot] = worked
  }

  known
}

// Returns none unless the surviving stitches rule out every length but one.
fn carry_at_only_length(puzzle: Puzzle) -> Known? {
  claim every repeat: List<Stitch> {
    if result is some(known) and is_mending(puzzle, repeat) { is_part_of(known, repeat) }
  }

  var only: Known? = none
  for letters in puzzle.shortest..puzzle.longest + 1 {
    invariant every repeat: List<Stitch> {
      if is_mending(puzzle, repeat) and repeat.size < letters * stitches_per_letter {
        only is some(known) and is_part_of(known, repeat)
      }
    }

    known = carry(puzzle, letters * stitches_per_letter) else continue
    if only is not none { return none }
    only = known
  }

  only
}

fn completed(known: [Stitch?]) -> List<Stitch>? {
  claim every repeat: List<Stitch> {
    if result is some(stitches) and is_part_of(known, repeat) { stitches == repeat }
  }

  var stitches = List<Stitch>()
  for found in known { stitches.push(try found) }
  stitches
}

// Mends a scarf as a person would, by the easiest deduction that works at each point. It never
// tries a stitch to see what happens, so whatever it finds is the only mending there can be.
import ./puzzle { Puzzle, fits_cell, fits_survivors, is_daisy, is_mending }
import ./sampler { stitches_per_letter }
import ./stitch { Stitch }
import ./tally { Tally, Term, holds, is_part_of, is_true }

// From the easiest to the hardest.
pub type Deduction =
  | carry            // copy a stitch from another repeat
  | count_daisy      // see that a daisy's missing neighbors are all purls, or all knits
  | find_length      // rule out each length at which two surviving stitches would disagree
  | compare_daisies  // set two daisies' counts against each other, where they share stitches

// The stitches that one daisy gives, or two together. The daisies are named by their cells.
pub data Step { daisies: List<Size>, found: List<Term> }

pub data Solution { repeat: List<Stitch>, hardest: Deduction, steps: List<Step> = [] }

// Whether someone who has carried the survivors and taken these steps could still believe `repeat`.
pub spec fn is_open(puzzle: Puzzle, steps: [Step], repeat: [Stitch]) -> Bool {
  fits_survivors(puzzle, repeat) and every step in steps { all_true(step.found, repeat) }
}

// Whether the one or two daisies that a step names leave no choice about the stitches that it
// gives.
pub spec fn follows(puzzle: Puzzle, earlier: [Step], step: Step) -> Bool {
  1 <= step.daisies.size <= 2
    and (every cell in step.daisies { is_daisy(puzzle, cell) })
    and every repeat: List<Stitch> {
      if is_open(puzzle, earlier, repeat) and fits_daisies(puzzle, step, repeat) {
        all_true(step.found, repeat)
      }
    }
}

pub spec fn fits_daisies(puzzle: Puzzle, step: Step, repeat: [Stitch]) -> Bool {
  every cell in step.daisies { fits_cell(puzzle, cell, repeat) }
}

pub spec fn each_follows(puzzle: Puzzle, steps: [Step]) -> Bool {
  every at, step in steps { follows(puzzle, steps[..at], step) }
}

// The stitches of one repeat, as far as they've been found.
type Known = List<Stitch?>

// A daisy that still has unknown stitches around it.
data Clue { cell: Size, tally: Tally }

// Returns none if the deductions run out before the scarf is mended. It takes it on trust that the
// puzzle has a mending at all.
pub fn solve(puzzle: Puzzle) -> Solution? {
  claim every repeat: List<Stitch> {
    if result is some(solution) and is_mending(puzzle, repeat) {
      solution.repeat == repeat and is_open(puzzle, solution.steps, repeat)
    }
  }

  // Each step follows from those before it, and after the last there's nothing left to choose.
  claim if result is some(solution) { each_follows(puzzle, solution.steps) }
  claim every repeat: List<Stitch> {
    if result is some(solution) and is_open(puzzle, solution.steps, repeat) {
      solution.repeat == repeat
    }
  }

  claim if result is some(solution) { is_hardest(solution.hardest, puzzle, solution.steps) }

  var known = try carry_at_only_length(puzzle)
  var steps = List<Step>()
  while known.has(none) {
    invariant every repeat: List<Stitch> {
      if is_mending(puzzle, repeat) { is_open(puzzle, steps, repeat) }
    }

    invariant every repeat: List<Stitch> {
      if is_open(puzzle, steps, repeat) { is_part_of(known, repeat) }
    }

    invariant each_follows(puzzle, steps)

    clues = open_clues(puzzle, known)
    step = try (count_one(clues) else compare_two(clues))
    prove follows(puzzle, steps, step)
    fill_in(edit known, step.found)
    steps.push(step)
  }

  Solution { repeat: try completed(known), hardest: hardest_used(puzzle, steps), steps }
}

// Whether a person who takes these steps uses this deduction, and no harder one.
pub spec fn is_hardest(hardest: Deduction, puzzle: Puzzle, steps: [Step]) -> Bool {
  is_length_given = puzzle.shortest == puzzle.longest
  has_pair = any step in steps { step.daisies.size > 1 }
  match hardest {
    :carry => is_length_given and steps.size == 0
    :count_daisy => is_length_given and steps.size > 0 and not has_pair
    :find_length => not is_length_given and not has_pair
    :compare_daisies => has_pair
  }
}

table hardest_of(compares: Bool, hides_length: Bool, counts: Bool) -> Deduction {
  true | _    | _    => :compare_daisies
  _    | true | _    => :find_length
  _    | _    | true => :count_daisy
  _    | _    | _    => :carry
}

fn hardest_used(puzzle: Puzzle, steps: [Step]) -> Deduction {
  claim is_hardest(result, puzzle, steps)

  hardest_of(steps.any(step => step.daisies.size > 1), puzzle.hides_length(), not steps.is_empty())
}

// Gathers the surviving stitches into one repeat. Returns none if two of them disagree.
fn carry(puzzle: Puzzle, repeat_size: Size) -> Known? {
  require repeat_size > 0
  claim every repeat: List<Stitch> {
    if fits_survivors(puzzle, repeat) and repeat.size == repeat_size {
      result is some(known) and is_part_of(known, repeat)
    }
  }

  var known: Known = List.filled(repeat_size, none)
  for cell, mark in puzzle.marks {
    invariant every repeat: List<Stitch> {
      if fits_survivors(puzzle, repeat) and repeat.size == repeat_size { is_part_of(known, repeat) }
    }

    :whole(shown) = mark else continue
    slot = puzzle.layout.slot_of(cell, repeat_size)
    worked = puzzle.layout.facing(cell, shown)
    if known[slot] is some(earlier) and earlier != worked { return none }
    known[slot] = worked
  }

  known
}

// Returns none unless the surviving stitches rule out every length but one.
fn carry_at_only_length(puzzle: Puzzle) -> Known? {
  claim every repeat: List<Stitch> {
    if result is some(known) and fits_survivors(puzzle, repeat) { is_part_of(known, repeat) }
  }

  var only: Known? = none
  for letters in puzzle.shortest..puzzle.longest + 1 {
    invariant every repeat: List<Stitch> {
      if fits_survivors(puzzle, repeat) and repeat.size < letters * stitches_per_letter {
        only is some(known) and is_part_of(known, repeat)
      }
    }

    known = carry(puzzle, letters * stitches_per_letter) else continue
    if only is not none { return none }
    only = known
  }

  only
}

fn open_clues(puzzle: Puzzle, known: [Stitch?]) -> List<Clue> {
  require known.size > 0
  claim every clue in result { is_daisy(puzzle, clue.cell) }
  claim every repeat: List<Stitch> {
    every clue in result {
      if is_part_of(known, repeat) and fits_cell(puzzle, clue.cell, repeat) {
        holds(clue.tally, repeat)
      }
    }
  }

  var clues = List<Clue>()
  for cell, mark in puzzle.marks {
    :daisy(purls) = mark else continue
    open = tally.of_daisy(puzzle.layout, cell, purls, known)
    if not open.terms.is_empty() { clues.push(Clue { cell, tally: open }) }
  }

  clues
}

// Whether a step needs nothing but the clues that it names.
spec fn rests_on(clues: [Clue], step: Step) -> Bool {
  (every cell in step.daisies {
    any clue in clues { clue.cell == cell }
  })
    and every repeat: List<Stitch> {
      if (every clue in clues {
        if step.daisies.has(clue.cell) { holds(clue.tally, repeat) }
      }) {
        all_true(step.found, repeat)
      }
    }
}

pub spec fn all_true(terms: [Term], repeat: [Stitch]) -> Bool {
  every term in terms { is_true(term, repeat) }
}

fn count_one(clues: [Clue]) -> Step? {
  claim if result is some(step) { step.daisies.size == 1 and rests_on(clues, step) }

  for clue in clues {
    found = clue.tally.forced()
    if not found.is_empty() { return Step { daisies: [clue.cell], found } }
  }

  none
}

fn compare_two(clues: [Clue]) -> Step? {
  claim if result is some(step) { step.daisies.size == 2 and rests_on(clues, step) }

  for at, first in clues {
    for second in clues[at + 1..] {
      found = forced_together(first.tally, second.tally)
      if not found.is_empty() { return Step { daisies: [first.cell, second.cell], found } }
    }
  }

  none
}

// Stitches that show the same way beside both daisies drop out of the difference of their counts.
// Those that a turned row has reversed beside one of them drop out of the sum.
fn forced_together(first: Tally, second: Tally) -> List<Term> {
  claim every repeat: List<Stitch> {
    if holds(first, repeat) and holds(second, repeat) { all_true(result, repeat) }
  }

  by_difference = first.plus(second.inverted()).forced()
  if by_difference.is_empty() { first.plus(second).forced() } else { by_difference }
}

fn fill_in(edit known: Known, found: [Term]) {
  claim every repeat: List<Stitch> {
    if is_part_of(old known, repeat) and all_true(found, repeat) { is_part_of(known, repeat) }
  }

  for term in found { known[term.slot] = term.stitch }
}

fn completed(known: [Stitch?]) -> List<Stitch>? {
  claim every repeat: List<Stitch> {
    if result is some(stitches) and is_part_of(known, repeat) { stitches == repeat }
  }

  var stitches = List<Stitch>()
  for found in known { stitches.push(try found) }
  stitches
}

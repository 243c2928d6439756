// Hints for a stuck solver, in an order in which each follows from the puzzle and those before it.
import ./knitting { Layout }
import ./names { findings, place_name, slot_name }
import ./puzzle { Puzzle, fits_cell, is_daisy }
import ./sampler { stitches_per_letter }
import ./scarf { Scarf }
import ./solver { all_true }
import ./stitch { Stitch }
import ./tally { Term }

// Two surviving cells that would be copies at some length, but weren't worked alike.
data Clash { earlier: Size, later: Size }

// A hint has only places, stitches and counts, so it can't put the message in writing.
type Hint =
  | wrong_length(letters: Size, Clash)
  | length(letters: Size, starts: List<Size>)  // with the first cell of each later repeat
  | gaps(slots: List<Size>)
  | daisies(cells: List<Size>)
  | stitches(found: List<Term>)
  | purl_counts(by_letter: List<Size>)

// Whether all that a hint says is so of the mended scarf.
spec fn is_true_of(scarf: Scarf, hint: Hint) -> Bool {
  puzzle = scarf.puzzle
  match hint {
    :wrong_length(letters, clash) => rules_out(puzzle, clash, letters * stitches_per_letter)
    :length(letters, starts) =>
      letters == scarf.message.size and are_later_starts(puzzle.layout, scarf.repeat.size, starts)
    :gaps(slots) => are_lost(puzzle, scarf.repeat.size, slots)
    :daisies(cells) => every cell in cells { is_daisy(puzzle, cell) }
    :stitches(found) => all_true(found, scarf.repeat)
    :purl_counts(_) => true  // These are only tested.
  }
}

// Whether both cells survive, and no repeat of this size could show what they do.
spec fn rules_out(puzzle: Puzzle, clash: Clash, repeat_size: Int) -> Bool {
  survives(puzzle, clash.earlier) and survives(puzzle, clash.later) and every repeat: List<Stitch> {
    if repeat.size == repeat_size {
      not (fits_cell(puzzle, clash.earlier, repeat) and fits_cell(puzzle, clash.later, repeat))
    }
  }
}

spec fn survives(puzzle: Puzzle, cell: Size) -> Bool {
  cell < puzzle.marks.size and puzzle.marks[cell] is :whole(_)
}

spec fn are_later_starts(layout: Layout, repeat_size: Int, cells: [Size]) -> Bool {
  repeat_size > 0
    and (every cell in cells { cell < layout.size() })
    and every cell in 0..layout.size() {
      cells.has(cell)
        == (layout.yarn_position(cell) > 0 and layout.yarn_position(cell) % repeat_size == 0)
    }
}

spec fn are_lost(puzzle: Puzzle, repeat_size: Int, slots: [Size]) -> Bool {
  repeat_size > 0
    and (every slot in slots { slot < repeat_size })
    and every slot in 0..repeat_size {
      slots.has(slot) == every cell, mark in puzzle.marks {
        if mark is :whole(_) { puzzle.layout.yarn_position(cell) % repeat_size != slot }
      }
    }
}

fn hints_for(scarf: Scarf) -> List<Hint> {
  claim every hint in result { is_true_of(scarf, hint) }

  puzzle = scarf.puzzle
  var hints = List<Hint>()
  for letters in puzzle.shortest..puzzle.longest + 1 {
    invariant every hint in hints { is_true_of(scarf, hint) }

    if letters == scarf.message.size { continue }
    clash = first_clash(puzzle, letters * stitches_per_letter)
      else panic("the survivors rule out every length but the message's")
    hints.push(:wrong_length(letters, clash))
  }

  hints.push(:length(scarf.message.size, later_starts(puzzle.layout, scarf.repeat.size)))
  hints.push(:gaps(lost_slots(puzzle, scarf.repeat.size)))
  for step in scarf.steps {
    hints.push(:daisies(step.daisies))
    hints.push(:stitches(step.found))
  }

  by_letter = scarf.repeat.chunks(stitches_per_letter)
  hints.push(:purl_counts(by_letter.map(letter => letter.count(stitch => stitch == :purl))))
  hints
}

// Finds the first survivor along the yarn that disagrees with a copy, and the earliest such copy.
fn first_clash(puzzle: Puzzle, repeat_size: Size) -> Clash? {
  require repeat_size > 0
  claim if result is some(clash) { rules_out(puzzle, clash, repeat_size) }

  cells = puzzle.layout.along_the_yarn()
  for at, later in cells {
    for earlier in cells[..at] {
      if disagree(puzzle, repeat_size, earlier, later) { return Clash { earlier, later } }
    }
  }

  none
}

fn disagree(puzzle: Puzzle, repeat_size: Size, a: Size, b: Size) -> Bool {
  require repeat_size > 0

  layout = puzzle.layout
  puzzle.marks[a] is :whole(first)
    and puzzle.marks[b] is :whole(second)
    and layout.slot_of(a, repeat_size) == layout.slot_of(b, repeat_size)
    and layout.facing(a, first) != layout.facing(b, second)
}

fn later_starts(layout: Layout, repeat_size: Size) -> List<Size> {
  require repeat_size > 0
  claim are_later_starts(layout, repeat_size, result)

  layout.along_the_yarn()
    .filter(cell => layout.yarn_position(cell) > 0 and layout.slot_of(cell, repeat_size) == 0)
}

// Returns the stitches of the repeat that have no surviving copy.
fn lost_slots(puzzle: Puzzle, repeat_size: Size) -> List<Size> {
  require repeat_size > 0
  claim are_lost(puzzle, repeat_size, result)

  var has_copy = List.filled(repeat_size, false)
  for cell, mark in puzzle.marks {
    invariant every slot in 0..repeat_size {
      has_copy[slot] == any seen in 0..cell {
        survives(puzzle, seen) and puzzle.layout.yarn_position(seen) % repeat_size == slot
      }
    }

    if mark is :whole(_) { has_copy[puzzle.layout.slot_of(cell, repeat_size)] = true }
  }

  slots: List<Size> = List.filled_by(repeat_size, slot => slot)
  slots.filter(slot => not has_copy[slot])
}

// Returns each hint as it's printed, such as "10 of 25: 14.5 is a purl."
pub fn lines_for(scarf: Scarf) -> List<Text> {
  hints = hints_for(scarf)
  List.filled_by(
    hints.size,
    at => "{at + 1} of {hints.size}: {hints[at].words(scarf.puzzle.layout)}",
  )
}

fn Hint.words(self, layout: Layout) -> Text {
  match self {
    :wrong_length(letters, clash) =>
      "Not {letters} letters: {places(layout, [clash.earlier, clash.later], " disagrees with ")}."
    :length(letters, starts) =>
      "The repeat has {letters} letters, and starts again at {places(layout, starts, "; ")}."
    :gaps(slots) if slots.is_empty() => "Carrying leaves no gaps."
    :gaps(slots) => "Carrying leaves gaps at {slots.map(slot_name).join(", ")}."
    :daisies(cells) if cells.size == 1 => "Look at the daisy at {place_name(layout, cells[0])}."
    :daisies(cells) => "Compare the daisies at {places(layout, cells, " and ")}."
    :stitches(found) => "{findings(found)}."
    :purl_counts(counts) => "Purls in each letter: {counts.map(count => "{count}").join(" ")}."
  }
}

fn places(layout: Layout, cells: [Size], separator: Str) -> Text {
  cells.map(cell => place_name(layout, cell)).join(separator)
}

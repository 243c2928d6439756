// A finished puzzle with its answer. Nothing is printed unless it has passed through here.
import ./holes { holds_together, is_in_one_piece }
import ./puzzle { Puzzle, is_mending }
import ./sampler { Message, stitches_of }
import ./solver { Deduction, Step, each_follows, is_hardest, is_open, solve }
import ./stitch { Stitch }

pub table Grade | title: Str | needs: Deduction {
  easy          | "Easy"     | :carry
  medium        | "Medium"   | :count_daisy
  hard          | "Hard"     | :find_length
  expert        | "Expert"   | :compare_daisies
}

pub type Scarf {
  pub readonly puzzle: Puzzle,
  pub readonly grade: Grade,
  pub readonly message: Message,
  pub readonly repeat: List<Stitch>,
  pub readonly steps: List<Step>,
}
  // The message mends the scarf, and nothing else does.
  claim @repeat == stitches_of(@message) and is_mending(@puzzle, @repeat)
  claim every other: List<Stitch> {
    if is_mending(@puzzle, other) { other == @repeat }
  }

  // Each step follows from those before it, and together they leave only the message.
  claim each_follows(@puzzle, @steps) and is_open(@puzzle, @steps, @repeat)
  claim every other: List<Stitch> {
    if is_open(@puzzle, @steps, other) { other == @repeat }
  }

  // The solver gets there, and its hardest deduction is the grade's.
  claim solve(@puzzle) is some(solution) and solution.hardest == @grade.needs
  claim is_hardest(@grade.needs, @puzzle, @steps)

  // The holes don't cut it in two.
  claim holds_together(@puzzle.layout, @puzzle.marks)

// Returns none unless this is a fair puzzle for that message, at that grade.
pub fn Scarf.checked(take puzzle: Puzzle, message: Message, grade: Grade) -> Scarf? {
  repeat = stitches_of(message)
  if not puzzle.is_mended_by(repeat) { return none }
  if not is_in_one_piece(puzzle.layout, puzzle.marks) { return none }
  solution = try solve(puzzle)
  if solution.hardest != grade.needs { return none }
  Scarf { puzzle, grade, message, repeat, steps: solution.steps }
}

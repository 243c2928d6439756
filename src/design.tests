import ./sampler { read_message }

test "every message gets a scarf, with plenty to mend" (message: Message, grade: Grade, seed: u32) {
  var rng = random.new(seed)
  marks = design(message, grade, edit rng).puzzle.marks
  expect marks.size / 4 <= marks.count(mark => mark is :eaten) <= marks.size * 3 / 5
}

test "every daisy is needed" (message: Message, grade: Grade, seed: u32) {
  var rng = random.new(seed)
  puzzle = design(message, grade, edit rng).puzzle
  expect puzzle.marks.any(mark => mark is :daisy(_)) == (grade != :easy)
  for cell, mark in puzzle.marks {
    if mark is not :daisy(_) { continue }
    var without = copy puzzle
    without.marks[cell] = :eaten
    expect not (solve(without) is some(solution) and Int(solution.hardest) <= Int(grade.needs))
  }
}

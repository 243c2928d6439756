import ./sampler { read_message }
import ./samples { Sample }

test "every message gets a scarf, with plenty to mend" (message: Message, grade: Grade, seed: u32) {
  marks = Sample(message, grade, seed).scarf.puzzle.marks
  expect marks.size / 4 <= marks.count(mark => mark is :eaten) <= marks.size * 3 / 5
}

test "the solver needs each daisy to finish within the grade" (
  message: Message,
  grade: Grade,
  seed: u32,
) {
  puzzle = Sample(message, grade, seed).scarf.puzzle
  expect puzzle.marks.any(mark => mark is :daisy(_)) == (grade != :easy)
  for cell, mark in puzzle.marks {
    if mark is not :daisy(_) { continue }
    var without = copy puzzle
    without.marks[cell] = :eaten
    expect not (solve(without) is some(solution) and Int(solution.hardest) <= Int(grade.needs))
  }
}

test "the shortest, longest and most repetitive messages work at every grade" {
  typed = each(
    "a",
    "?",
    "hi",
    "a a",
    "ho ho ho",
    "a a a a a a a a a a a a a a a a a a a a a a a",
    "?".repeat(45),
  )
  expect Sample.of_text(typed, each(Grade.all), each(0..3)) succeeds
}

test "harder scarves hide the length, and have a stitch that only survives in a cable" (
  message: Message,
  grade: Grade,
  seed: u32,
) {
  puzzle = Sample(message, grade, seed).scarf.puzzle
  var in_cables = Set<Size>(), elsewhere = Set<Size>()
  for cell, mark in puzzle.marks {
    if mark is not :whole(_) { continue }
    slot = puzzle.layout.slot_of(cell, 5 * message.size)
    if puzzle.layout.is_in_cable(cell) { in_cables.add(slot) } else { elsewhere.add(slot) }
  }

  expect puzzle.hides_length() == (grade is :hard | :expert)
  expect elsewhere.has_all(in_cables) == (grade is :easy | :medium)
}

test "the true length may be any of those on offer" {
  message = read_message("you are a marvel")
  var rng = random.new(1), places = Set<Int>()
  for _ in 0..100 {
    lengths = offered_lengths(message, 5, edit rng)
    expect lengths.longest - lengths.shortest == 4
    places.add(message.size - lengths.shortest)
  }

  expect places == Set.of([0, 1, 2, 3, 4])
}

test "scarves that offer the same lengths have the same size and cables, whichever is the true one" {
  grade = each(Grade.hard, Grade.expert)
  longest = each(14, 15, 22, 23, 32, 33)
  lengths = Lengths { shortest: longest - 4, longest }
  var rng = random.new(1), layouts = List<Layout>()
  for letters in lengths.shortest..=longest {
    message = read_message("the.quick.brown.fox.jumps.over.a.lazy.dog"[..letters - 1])
    for _ in 0..max_attempts {
      puzzle = propose(message, lengths, grade, edit rng) else continue
      layouts.push(puzzle.layout)
      break
    }
  }

  expect layouts.size == 5 and layouts.all(layout => layout == layouts[0])
}

test "a length that would fit too is never offered" {
  var rng = random.new(each(0..10))
  expect offered_lengths(read_message("ho ho ho"), 5, edit rng)
    == Lengths { shortest: 7, longest: 11 }
  expect offered_lengths(read_message("a a a a"), 5, edit rng)
    == Lengths { shortest: 7, longest: 9 }
}

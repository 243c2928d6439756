import ./sampler { read_message }

test "every message gets a scarf, with plenty to mend" (message: Message, grade: Grade, seed: u32) {
  var rng = random.new(seed)
  marks = design(message, grade, edit rng).puzzle.marks
  expect marks.size / 4 <= marks.count(mark => mark is :eaten) <= marks.size * 3 / 5
}

// Checks finished scarves against a slow model of the puzzle. The model is written from the
// instructions on the sheet, and calls nothing from the knitting or the solver.
import ./knitting { Layout }
import ./puzzle { Puzzle }
import ./reader { message_on, numbers_in, paragraphs_under, puzzle_on }
import ./sampler { Message }
import ./samples { Sample }
import ./scarf { Grade }

// A stitch on the face: its place along the yarn, and whether we see its back.
data Loop { position: Int, is_reversed: Bool }

// Knits a row at a time, and returns the loops by row and then by column.
fn loops_of(layout: Layout) -> List<Loop> {
  var loops = List<Loop>(), position = 0, is_reversed = false
  for _ in 0..layout.rows {
    var row = List<Loop>()
    for _ in 0..layout.width {
      row.insert(if is_reversed { row.size } else { 0 }, Loop { position, is_reversed })
      position += 1
    }

    loops.append(row)
    is_reversed = not is_reversed
  }

  for cable in layout.cables {
    for cell in cable.first_cell..cable.first_cell + cable.group_size {
      loops.swap(cell, cell + cable.group_size)
    }
  }

  loops
}

// Returns whether each stitch of the repeat is a purl, or none if the survivors disagree.
fn gather(puzzle: Puzzle, letters: Int) -> List<Bool?>? {
  var purls: List<Bool?> = List.filled(5 * letters, none)
  for cell, each_loop in loops_of(puzzle.layout) {
    :whole(stitch) = puzzle.marks[cell] else continue
    is_purl = (stitch == :purl) != each_loop.is_reversed
    if purls[each_loop.position % purls.size] == (not is_purl) { return none }
    purls[each_loop.position % purls.size] = is_purl
  }

  purls
}

data Daisy { row: Int, column: Int, around: List<Loop>, purls: Int }

fn daisies_of(puzzle: Puzzle) -> List<Daisy> {
  loops = loops_of(puzzle.layout)
  width = puzzle.layout.width
  var daisies = List<Daisy>()
  for cell, mark in puzzle.marks {
    :daisy(purls) = mark else continue
    offsets = [-width - 1, -width, -width + 1, -1, 1, width - 1, width, width + 1]
    daisies.push(Daisy {
      row: cell / width + 1,
      column: cell % width + 1,
      around: offsets.map(offset => loops[cell + offset]),
      purls,
    })
  }

  daisies
}

// Tries both stitches in every gap around these daisies, and returns each way that suits them all.
fn fillings(purls: [Bool?], daisies: [Daisy]) -> List<List<Bool?>> {
  var ways: List<List<Bool?>> = [copy purls]
  for daisy in daisies {
    for each_loop in daisy.around {
      slot = each_loop.position % purls.size
      var longer = List<List<Bool?>>()
      for way in ways {
        for is_purl in [false, true] {
          if way[slot] == (not is_purl) { continue }
          longer.push(copy way)
          longer[longer.size - 1][slot] = is_purl
        }
      }

      ways = longer
    }

    ways.retain(
      way => daisy.around.count(it => way[it.position % way.size] != it.is_reversed) == daisy.purls
    )
  }

  ways
}

// Fills in all that can be learned by thinking about one daisy at a time, however cleverly.
fn after_single_daisies(take purls: List<Bool?>, daisies: [Daisy]) -> List<Bool?> {
  for _ in daisies {
    for daisy in daisies {
      ways = fillings(purls, [daisy])
      for slot in 0..purls.size {
        if ways.all(way => way[slot] == ways[0][slot]) { purls[slot] = ways[0][slot] }
      }
    }
  }

  purls
}

test "trying every stitch finds one mending, which spells the message" (
  message: Message,
  grade: Grade,
  seed: u32,
) {
  puzzle = Sample(message, grade, seed).scarf.puzzle
  var mendings = List<List<Bool?>>()
  for letters in puzzle.shortest..=puzzle.longest {
    if gather(puzzle, letters) is some(purls) { mendings += fillings(purls, daisies_of(puzzle)) }
  }

  expect mendings.size == 1 and not mendings[0].has(none)
  expect message.size * 5 == mendings[0].size
  for at, letter in message {
    var value = 0
    for is_purl in mendings[0][5 * at..5 * at + 5] { value = 2 * value + Int(is_purl == true) }
    expect value == letter
  }
}

test "a scarf can't be mended by the deductions of a lower grade" (
  message: Message,
  grade: Grade,
  seed: u32,
) {
  puzzle = Sample(message, grade, seed).scarf.puzzle
  carried = gather(puzzle, message.size) else panic("the true length fits")
  counted = after_single_daisies(carried, daisies_of(puzzle))
  needed: Grade = if counted.has(none) {
    :expert
  } else if puzzle.shortest < puzzle.longest {
    :hard
  } else if carried.has(none) {
    :medium
  } else {
    :easy
  }

  expect needed == grade
}

fn spell(purls: [Bool?]) -> Text {
  var letters = ""
  for stitches in purls.chunks(5) {
    var value = 0
    for is_purl in stitches {
      value = 2 * value + Int(is_purl else panic("a stitch is missing"))
    }

    letters.push_char(" ABCDEFGHIJKLMNOPQRSTUVWXYZ.,'!?".char_list()[value])
  }

  letters
}

// Takes a step, given as "row 2, column 2 and row 6, column 8" and "1.5 is a knit, 4.2 is a purl."
fn take_step(edit purls: List<Bool?>, daisies: [Daisy], places: Str, findings: Str) {
  named = places.split_text(" and ").map(place => {
    daisies.first_where(daisy => numbers_in(place) == [daisy.row, daisy.column])
      else panic("there's no daisy at {place}")
  })

  // Two daisies are only compared where none is enough alone.
  expect named.size == if after_single_daisies(purls, daisies) == purls { 2 } else { 1 }

  ways = fillings(purls, named)
  expect not ways.is_empty()
  for finding in findings.split(',') {
    [place, "is", "a", stitch] =
      finding.trim_suffix(".").words().list() else panic("can't read {finding}")
    [letter, at] = numbers_in(place) else panic("can't read {place}")
    slot = 5 * (letter - 1) + at - 1
    expect stitch is "knit" | "purl" and 1 <= at <= 5 and purls[slot] is none
    expect ways.all(way => way[slot] == (stitch == "purl"))
    purls[slot] = stitch == "purl"
  }
}

fn follow_the_answer(sample: Sample) {
  puzzle = puzzle_on(sample.puzzle_sheet())
  answer = sample.answer_sheet()
  paragraphs = paragraphs_under(answer, "How it was mended")

  // The surviving stitches settle the length, with no help from a daisy.
  letters = numbers_in(paragraphs[0])[0]
  expect puzzle.shortest <= letters <= puzzle.longest
  for length in puzzle.shortest..=puzzle.longest {
    expect (gather(puzzle, length) is not none) == (length == letters)
  }

  var purls = gather(puzzle, letters) else panic("the true length fits")
  expect paragraphs[0]
    == if purls.has(none) {
      "The repeat has {letters} letters. Carry the surviving stitches, and the daisies give the rest. Columns count from the left, and 4.2 means the second stitch of the fourth letter."
    } else {
      "The repeat has {letters} letters, and each of its stitches survives somewhere."
    }

  for step in paragraphs[1..] {
    (places, some(findings)) = step.cut(':') else panic("a step has two parts")
    take_step(edit purls, daisies_of(puzzle), places, findings)
  }

  expect not purls.has(none)
  expect spell(purls).trim() == message_on(answer)
}

test "on the printed sheets, each step follows from those before, and they finish the message" (
  message: Message,
  grade: Grade,
  seed: u32,
) {
  follow_the_answer(Sample(message, grade, seed))
}

test "a stitch that lies beside both of a step's daisies is given once" {
  sample = Sample([2, 0, 0, 0, 0, 0], :expert, 3)
  follow_the_answer(sample)
  follow_the_hints(sample)
}

// Returns the cell that holds the stitch at this place along the yarn.
fn cell_at(loops: [Loop], position: Int) -> Size {
  loops.find_where(it => it.position == position) else panic("the yarn is shorter than that")
}

fn place_at(layout: Layout, position: Int) -> Text {
  cell = cell_at(loops_of(layout), position)
  "row {cell / layout.width + 1}, column {cell % layout.width + 1}"
}

// Returns the first place along the yarn that disagrees with a copy, after the earliest such copy.
fn first_disagreement(puzzle: Puzzle, letters: Int) -> Text {
  loops = loops_of(puzzle.layout)
  purls: List<Bool?> = List.filled_by(loops.size, position => {
    cell = cell_at(loops, position)
    :whole(stitch) = puzzle.marks[cell] else return none
    (stitch == :purl) != loops[cell].is_reversed
  })

  for later, survivor in purls {
    is_purl = survivor else continue
    for earlier in 0..later {
      if (later - earlier) % (5 * letters) == 0 and purls[earlier] == (not is_purl) {
        return "{place_at(puzzle.layout, earlier)} disagrees with {place_at(puzzle.layout, later)}"
      }
    }
  }

  panic("{letters} letters would fit")
}

// Works out from the puzzle sheet what each hint has to say, and mends the scarf by them.
fn follow_the_hints(sample: Sample) {
  puzzle = puzzle_on(sample.puzzle_sheet())
  var expected = List<Text>(), lengths_left = List<Int>()
  for length in puzzle.shortest..=puzzle.longest {
    if gather(puzzle, length) is none {
      expected.push("Not {length} letters: {first_disagreement(puzzle, length)}.")
    } else {
      lengths_left.push(length)
    }
  }

  [letters] = lengths_left else panic("one length is left")
  var starts = List<Text>()
  for position in 1..puzzle.marks.size {
    if position % (5 * letters) == 0 { starts.push(place_at(puzzle.layout, position)) }
  }

  expected.push("The repeat has {letters} letters, and starts again at {starts.join("; ")}.")

  var purls = gather(puzzle, letters) else panic("that length fits"), gaps = List<Text>()
  for letter in 1..=letters {
    for at in 1..=5 {
      if purls[5 * (letter - 1) + at - 1] is none { gaps.push("{letter}.{at}") }
    }
  }

  left = if gaps.is_empty() { "no gaps" } else { "gaps at {gaps.join(", ")}" }
  expected.push("Carrying leaves {left}.")

  for step in paragraphs_under(sample.answer_sheet(), "How it was mended")[1..] {
    (places, some(findings)) = step.trim_prefix("At ").cut_text(": ") else panic("it has two parts")
    take_step(edit purls, daisies_of(puzzle), places, findings)
    start = if places.contains(" and ") { "Compare the daisies" } else { "Look at the daisy" }
    expected.push("{start} at {places}.")
    expected.push(findings)
  }

  expect spell(purls) == sampler.text_of(sample.message)
  counts = purls.chunks(5).map(letter => "{letter.count(is_purl => is_purl == true)}")
  expected.push("Purls in each letter: {counts.join(" ")}.")

  expect sample.hints()
    == List.filled_by(expected.size, at => "{at + 1} of {expected.size}: {expected[at]}")
}

test "each hint follows from the puzzle sheet and those before, and they finish the message" (
  message: Message,
  grade: Grade,
  seed: u32,
) {
  follow_the_hints(Sample(message, grade, seed))
}

test "hints are right for the shortest, longest and most repetitive messages" {
  typed = each("a", "ho ho ho", "a a a a", "hi hi", "?".repeat(45))
  follow_the_hints(Sample.of_text(typed, each(Grade.all), 3))
}

test "a finished scarf is in one piece, and no daisy is on an edge, in a cable or by another" (
  message: Message,
  grade: Grade,
  seed: u32,
) {
  puzzle = Sample(message, grade, seed).scarf.puzzle
  width = puzzle.layout.width
  var left = Set<(Int, Int)>(), daisies = List<(Int, Int)>()
  for cell, mark in puzzle.marks {
    if mark is not :eaten { left.add((cell / width, cell % width)) }
    if mark is not :daisy(_) { continue }
    daisies.push((cell / width, cell % width))
    for cable in puzzle.layout.cables {
      expect not (0 <= cell - cable.first_cell < 2 * cable.group_size)
    }
  }

  for at, (row, column) in daisies {
    expect 0 < row < puzzle.layout.rows - 1 and 0 < column < width - 1
    expect daisies[..at].all(other => (other.0 - row).abs() > 1 or (other.1 - column).abs() > 1)
  }

  // Pull on one stitch, and all the rest should come with it.
  var pulled: List<(Int, Int)> = [left.keys()[0]]
  while pulled.pop() is some((row, column)) {
    if not left.has((row, column)) { continue }
    _ = left.swap_remove((row, column))
    pulled.extend([(row - 1, column), (row + 1, column), (row, column - 1), (row, column + 1)])
  }

  expect left.is_empty()
}

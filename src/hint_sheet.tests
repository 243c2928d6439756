import random
import ./design { design }
import ./hints { lines_for }
import ./reader { hints_on, labels_in, paragraphs_under }
import ./sampler { Message, read_message }
import ./scarf { Grade, Scarf }

fn scarf_for(message: Message, grade: Grade, seed: u32) -> Scarf {
  var rng = random.new(seed)
  design(message, grade, edit rng)
}

fn sheet_with(hints: [Text], scarf: Scarf) -> Text {
  draw(hints, scarf.puzzle, Edition { seed: 7, grade: scarf.grade, yarn: :moss, border: :vine })
}

// Slides paper down the sheet, and expects each line to uncover the next hint and nothing else.
fn uncover(sheet: Str, hints: [Text]) {
  strips = hints_on(sheet)
  expect strips.map(strip => strip.lines.map(line => line.words).join(" ")) == hints
  var paper = labels_in(sheet.cut_text("<g class=\"hint\"").0).map(label => label.y).max()
    else panic("the sheet has a heading")
  for strip in strips {
    // Type of size 28 reaches about 24 above its baseline, and 7 below. A hand needs a little more.
    expect strip.lines.all(line => paper <= line.y - 28 and line.y + 11 <= strip.foot)
    paper = strip.foot
  }

  expect paper <= page.bottom
}

test "each hint can be uncovered alone, and the last is inside the border" (
  message: Message,
  grade: Grade,
  seed: u32,
) {
  scarf = scarf_for(message, grade, seed)
  uncover(sheet_with(lines_for(scarf), scarf), lines_for(scarf))
}

test "there's room for as many hints as a scarf can have" {
  // Four wrong lengths, twelve steps for twelve lost stitches, and three more, which may be long.
  var hints: List<Text> = List.filled(28, "10 of 31: 14.5 is a purl.")
  hints.grow_by(3, "row 10; ".repeat(24) + "end")
  uncover(sheet_with(hints, scarf_for(read_message("hello"), :expert, 1)), hints)
}

test "the sheet has the scarf's number and grade, and says what places and 4.2 mean" {
  grade = each(Grade.all)
  scarf = scarf_for(read_message("you are a marvel"), grade, 7)
  sheet = sheet_with(lines_for(scarf), scarf)
  expect labels_in(sheet)[0].words == "Scarf no. 7  ·  {grade.title}  ·  the hints"
  [places, stitches] = paragraphs_under(sheet, "How to use them") else panic("there are two notes")
  expect places.ends_with("with any cables still crossed. Columns count from the left.")
  expect stitches.starts_with("4.2 means the second stitch of the fourth letter of the repeat")
}

test "the sheet has a worked picture of each thing that the scarf has, with a cable of its size" {
  (grade, shown): (Grade, List<Lesson>) = each(
    (Grade.easy, [lessons.turned_row(:moss)]),
    (Grade.medium, [lessons.turned_row(:moss), lessons.daisy(:moss)]),
    (Grade.hard, [lessons.turned_row(:moss), lessons.cable(2, :moss), lessons.daisy(:moss)]),
    (
      Grade.expert,
      [lessons.turned_row(:moss), lessons.cable(3, :moss), lessons.daisy(:moss)]
        + lessons.pairs(:moss),
    ),
  )
  scarf = scarf_for(read_message("you are a marvel"), grade, 7)
  sheet = sheet_with(lines_for(scarf), scarf)
  above = sheet.cut_text("<g class=\"hint\"").0
  words = labels_in(above).map(label => label.words).join(" ")
  expect sheet.count("class=\"lesson\"") == shown.size
  for lesson in shown {
    expect above.contains(lesson.picture.xml()) and words.contains(lesson.caption)
  }
}

test "apart from the hints, the sheet is the same for every message" (
  message: Message,
  grade: Grade,
  seed: u32,
) {
  hints: List<Text> = ["1 of 1: Carrying leaves no gaps."]
  expect sheet_with(hints, scarf_for(message, grade, seed))
    == sheet_with(hints, scarf_for(read_message("hello"), grade, 1))
}

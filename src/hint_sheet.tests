import ./reader { hints_on, labels_in, paragraphs_under }
import ./sampler { Message }
import ./samples { Sample }
import ./scarf { Grade }

// Slides paper down the sheet, and expects each line to uncover the next hint and nothing else.
fn uncover(sheet: Str, hints: [Text]) {
  strips = hints_on(sheet)
  expect strips.map(strip => strip.lines.map(line => line.words).join(" ")) == hints
  var paper = labels_in(sheet.cut_text("<g class=\"hint\"").0).map(label => label.y).max()
    else panic("the sheet has a heading")
  for strip in strips {
    // Type of size 28 reaches about 24 above its baseline, and 7 below. A hand needs a little more.
    expect strip.lines.all(line => paper <= line.y - 28 and line.y + 11 <= strip.foot)
    paper = strip.foot
  }

  expect paper <= page.bottom
}

test "each hint can be uncovered alone, and the last is inside the border" (
  message: Message,
  grade: Grade,
  seed: u32,
) {
  sample = Sample(message, grade, seed)
  uncover(sample.hint_sheet(), sample.hints())
}

test "there's room for as many hints as a scarf can have" {
  // Four wrong lengths, twelve steps for twelve lost stitches, and three more, which may be long.
  var hints: List<Text> = List.filled(28, "10 of 31: 14.5 is a purl.")
  hints.grow_by(3, "row 10; ".repeat(24) + "end")
  sample = Sample.of_text("hello", :expert, 1)
  uncover(draw(hints, sample.scarf.puzzle, sample.edition), hints)
}

test "the sheet has the scarf's number and grade, and says what places and 4.2 mean" {
  grade = each(Grade.all)
  sheet = Sample.of_text("you are a marvel", grade, 7).hint_sheet()
  expect labels_in(sheet)[0].words == "Scarf no. 7  ·  {grade.title}  ·  the hints"
  [places, stitches] = paragraphs_under(sheet, "How to use them") else panic("there are two notes")
  expect places.ends_with("with any cables still crossed. Columns count from the left.")
  expect stitches.starts_with("4.2 means the second stitch of the fourth letter of the repeat")
}

test "the sheet has a worked picture of each thing that the scarf has, with a cable of its size" {
  (grade, shown): (Grade, List<Lesson>) = each(
    (Grade.easy, [lessons.turned_row(:moss)]),
    (Grade.medium, [lessons.turned_row(:moss), lessons.daisy(:moss)]),
    (Grade.hard, [lessons.turned_row(:moss), lessons.cable(2, :moss), lessons.daisy(:moss)]),
    (
      Grade.expert,
      [lessons.turned_row(:moss), lessons.cable(3, :moss), lessons.daisy(:moss)]
        + lessons.pairs(:moss),
    ),
  )
  sheet = Sample.of_text("you are a marvel", grade, 7).hint_sheet()
  above = sheet.cut_text("<g class=\"hint\"").0
  words = labels_in(above).map(label => label.words).join(" ")
  expect sheet.count("class=\"lesson\"") == shown.size
  for lesson in shown {
    expect above.contains(lesson.picture.xml()) and words.contains(lesson.caption)
  }
}

test "apart from the hints, the sheet is the same for every message" (
  message: Message,
  grade: Grade,
  seed: u32,
) {
  hints: List<Text> = ["1 of 1: Carrying leaves no gaps."]
  hello = Sample.of_text("hello", grade, 1)
  expect draw(hints, Sample(message, grade, seed).scarf.puzzle, hello.edition)
    == draw(hints, hello.scarf.puzzle, hello.edition)
}

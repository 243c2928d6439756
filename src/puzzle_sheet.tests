import ./design { design }
import ./helpers { between, marks_in, pattern }
import ./puzzle { Mark }
import ./sampler { Message }
import ./scarf { Grade }

test "the picture shows each stitch, hole, daisy and cable, and nothing that was eaten" (
  message: Message,
  grade: Grade,
  seed: u32,
) {
  var rng = random.new(seed)
  puzzle = design(message, grade, edit rng).puzzle
  sheet = draw(puzzle, Edition { seed, grade, yarn: :moss, border: :vine })
  picture = between(sheet, "<svg id=\"scarf\"", "</svg>")
  expect marks_in(picture) == puzzle.marks
  expect picture.count("class=\"cable\"") == puzzle.layout.cables.size
}

fn sheet_for(typed: Str, grade: Grade) -> (Puzzle, Text) {
  var rng = random.new(7)
  puzzle = design(sampler.read_message(typed), grade, edit rng).puzzle
  (puzzle, draw(puzzle, Edition { seed: 7, grade, yarn: :moss, border: :vine }))
}

test "the sheet explains what's on the scarf, and doesn't give away a hidden length" {
  grade = each(Grade.all)
  (puzzle, sheet) = sheet_for("you are a marvel", grade)
  is_harder = grade is :hard | :expert
  expect sheet.contains("The repeat is 17 letters") == not is_harder
  expect sheet.contains("The repeat is {puzzle.shortest} to {puzzle.longest} ") == is_harder
  expect sheet.count("class=\"box\"") == puzzle.longest
  expect sheet.contains("A daisy hides") == (grade != :easy)
  expect sheet.contains("The groups in a cable") == is_harder
  expect not sheet.lower_ascii().contains("marvel")
}

test "the sampler shows each letter beside its stitches" {
  entries = sheet_for("hello", :easy).1.split_text("<g class=\"letter\"").list()[1..]
  expect entries.size == 32
  for at, name in ["space"]
      + "A B C D E F G H I J K L M N O P Q R S T U V W X Y Z . , &#39; ! ?".words().list() {
    entry = entries[at].cut_text("</g>").0
    expect entry.contains(">{name}</text>")
    digits = marks_in(entry).map(mark => if mark == :whole(:purl) { "1" } else { "0" })
    expect digits.join("") == at.to_radix(2, 5)
  }
}

test "the example has an A running leftward, and a reversed one running rightward above it" {
  drawn = marks_in(between(sheet_for("hello", :easy).1, "id=\"example\"", "</g>"))
  expect drawn == (pattern("pkkkk") + pattern("ppppk")).map(stitch => Mark.whole(stitch))
}

test "each cable's cord runs from its first stitch to its last" {
  (puzzle, sheet) = sheet_for("you are a marvel", each(Grade.hard, Grade.expert))
  cords = sheet.split_text("<g class=\"cable\">").list()[1..]
  for at, cable in puzzle.layout.cables {
    // There are 24 rows of 15, and a gutter of 26 after every five stitches.
    top = 100 * (23 - cable.first_cell / 15)
    first = cable.first_cell % 15
    last = first + 2 * cable.group_size - 1
    path = between(cords[at], " d=\"", "\"")
    expect path.starts_with("M{100 * first + first / 5 * 26 - 4} {top + 50}q")
    expect path.contains("H{100 * last + last / 5 * 26 + 104 - 45}q45 0")
  }
}

test "row 1 starts at the bottom right, and row 2 at the left with a hollow arrow" {
  lines = sheet_for("you are a marvel", :easy).1.lines()
  expect lines.any(
    line => line.contains("M1590 2350l32 -19v38z\" fill=\"#21341d\"")
      and line.ends_with(">1</text>")
  )
  expect lines.any(
    line => line.contains("M-38 2250l-32 -19v38z\" fill=\"#fff\"") and line.ends_with(">2</text>")
  )
}

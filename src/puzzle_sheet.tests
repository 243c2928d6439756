import ./design { design }
import ./helpers { between, marks_in, pattern }
import ./puzzle { Mark }
import ./sampler { Message }
import ./scarf { Grade }

test "the picture shows each stitch, hole, daisy and cable, and nothing that was eaten" (
  message: Message,
  grade: Grade,
  seed: u32,
) {
  var rng = random.new(seed)
  puzzle = design(message, grade, edit rng).puzzle
  sheet = draw(puzzle, Edition { seed, grade, yarn: :moss, border: :vine })
  picture = between(sheet, "<svg id=\"scarf\"", "</svg>")
  expect marks_in(picture) == puzzle.marks
  expect picture.count("class=\"cable\"") == puzzle.layout.cables.size
}

fn sheet_for(typed: Str, grade: Grade) -> (Puzzle, Text) {
  var rng = random.new(7)
  puzzle = design(sampler.read_message(typed), grade, edit rng).puzzle
  (puzzle, draw(puzzle, Edition { seed: 7, grade, yarn: :moss, border: :vine }))
}

test "the sheet explains what's on the scarf, and doesn't give away a hidden length" {
  grade = each(Grade.all)
  (puzzle, sheet) = sheet_for("you are a marvel", grade)
  is_harder = grade is :hard | :expert
  expect sheet.contains("The repeat is 17 letters") == not is_harder
  expect sheet.contains("The repeat is {puzzle.shortest} to {puzzle.longest} ") == is_harder
  expect sheet.count("class=\"box\"") == puzzle.longest
  expect sheet.contains("A daisy hides") == (grade != :easy)
  expect sheet.contains("The groups in a cable") == is_harder
  expect not sheet.lower_ascii().contains("marvel")
}

test "the sampler shows each letter beside its stitches" {
  entries = sheet_for("hello", :easy).1.split_text("<g class=\"letter\"").list()[1..]
  expect entries.size == 32
  for at, name in ["space"]
      + "A B C D E F G H I J K L M N O P Q R S T U V W X Y Z . , &#39; ! ?".words().list() {
    entry = entries[at].cut_text("</g>").0
    expect entry.contains(">{name}</text>")
    digits = marks_in(entry).map(mark => if mark == :whole(:purl) { "1" } else { "0" })
    expect digits.join("") == at.to_radix(2, 5)
  }
}

test "the example has an A running leftward, and a reversed one running rightward above it" {
  drawn = marks_in(between(sheet_for("hello", :easy).1, "id=\"example\"", "</g>"))
  expect drawn == (pattern("pkkkk") + pattern("ppppk")).map(stitch => Mark.whole(stitch))
}

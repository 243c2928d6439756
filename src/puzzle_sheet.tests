import ./design { design }
import ./helpers { between, marks_in }
import ./sampler { Message }
import ./scarf { Grade }

test "the picture shows each stitch, hole, daisy and cable, and nothing that was eaten" (
  message: Message,
  grade: Grade,
  seed: u32,
) {
  var rng = random.new(seed)
  puzzle = design(message, grade, edit rng).puzzle
  sheet = draw(puzzle, Edition { seed, grade, yarn: :moss, border: :vine })
  picture = between(sheet, "<svg id=\"scarf\"", "</svg>")
  expect marks_in(picture) == puzzle.marks
  expect picture.count("class=\"cable\"") == puzzle.layout.cables.size
}

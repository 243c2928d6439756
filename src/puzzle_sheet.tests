import ./helpers { pattern }
import ./puzzle { Mark }
import ./reader { between, grid_in, labels_in, marks_in, paragraphs_under, puzzle_on, scarf_on }
import ./sampler { Message }
import ./samples { Sample }
import ./scarf { Grade }

test "the sheet shows each stitch, hole, daisy, cable and length, and nothing that was eaten" (
  message: Message,
  grade: Grade,
  seed: u32,
) {
  sample = Sample(message, grade, seed)
  sheet = sample.puzzle_sheet()
  expect puzzle_on(sheet) == sample.scarf.puzzle
  expect sheet.count("class=\"box\"") == sample.scarf.puzzle.longest
}

test "every row has its number and an arrow where it starts, which is hollow on even rows" (
  message: Message,
  grade: Grade,
  seed: u32,
) {
  sample = Sample(message, grade, seed)
  picture = scarf_on(sample.puzzle_sheet())
  grid = grid_in(picture)
  arrows = picture.lines().filter(line => line.contains("v38z"))
  expect arrows.size == sample.scarf.puzzle.layout.rows
  for row, line in arrows {
    starts_right = (row + 1) % 2 == 1
    side: reader.Side = if starts_right { :right } else { :left }
    [number] = labels_in(line) else panic("an arrow has one number")
    expect number.words == "{row + 1}" and grid.margin_at(number.x, number.y) == (row, side)

    // An arrow is drawn from its tip to its back.
    [x, y, back, ..] = reader.numbers_in(between(line, " d=\"", "\"")) else panic("it has a path")
    expect grid.margin_at(x, y) == (row, side) and (back > 0) == starts_right
    expect between(line, " fill=\"", "\"") == if starts_right { Yarn.moss.ink } else { "#fff" }
  }
}

test "every column is numbered from the left, at both ends of the scarf" {
  sample = Sample.of_text("w".repeat(each(2, 16, 24, 45)), each(Grade.all))
  puzzle = sample.scarf.puzzle
  sheet = sample.puzzle_sheet()
  expect reader.column_labels_in(scarf_on(sheet))
    == List.filled_by(puzzle.layout.width, column => List.filled(2, "{column + 1}"))
}

test "the sheet explains what's on the scarf, and doesn't give away a hidden length" {
  grade = each(Grade.all)
  sample = Sample.of_text("you are a marvel", grade)
  puzzle = sample.scarf.puzzle
  sheet = sample.puzzle_sheet()
  is_harder = grade is :hard | :expert
  expect sheet.contains("The repeat is 17 letters") == not is_harder
  expect sheet.contains("The repeat is {puzzle.shortest} to {puzzle.longest} ") == is_harder
  expect sheet.count("class=\"box\"") == puzzle.longest
  expect sheet.contains("A daisy hides") == (grade != :easy)
  expect sheet.contains("The groups in a cable") == is_harder
  expect not sheet.lower_ascii().contains("marvel")
}

// The tests' model of the puzzle is written from these words, so the two have to change together.
test "the sheet names its grade, and gives the rules that the scarf was made by" {
  grade = each(Grade.all)
  sample = Sample.of_text("you are a marvel", grade, 7)
  puzzle = sample.scarf.puzzle
  sheet = sample.puzzle_sheet()
  start = "Start at row 1 and follow the arrows. The yarn spells one message over and over, five stitches to a letter, in the sampler’s order."
  turn = "The knitting turns at every row. After a hollow arrow, read each knit as a purl and each purl as a knit."
  carry = "The repeat is 17 letters long, counting spaces. Carry each surviving stitch to the same place in the other repeats."
  find = "The repeat is {puzzle.shortest} to {puzzle.longest} letters long, counting spaces. At only one length does every stitch agree with its copies. Find it, and carry stitches into the holes."
  cable =
    "The groups in a cable’s two loops have swapped places. Swap them back before you read them."
  daisy = "A daisy hides one stitch. It counts the purls in the eight places around it, just as they look on the mended scarf."
  compare = "If no daisy is enough alone, compare two that touch copies of the same stitches."
  end = "You never need to guess."
  (subtitle, rules): (Text, List<Text>) = match grade {
    :easy => ("Easy  ·  carry stitches from one repeat to another", [start, turn, carry, end])
    :medium => ("Medium  ·  count around the daisies", [start, turn, carry, daisy, end])
    :hard => ("Hard  ·  find the hidden repeat", [start, turn, find, cable, daisy, end])
    :expert => (
      "Expert  ·  play one daisy off against another",
      [start, turn, find, cable, daisy, compare, end],
    )
  }

  expect labels_in(sheet).any(label => label.words == "Scarf no. 7  ·  {subtitle}")
  expect paragraphs_under(sheet, "How to mend it") == rules
}

test "the key shows each stitch just before its name" {
  drawn =
    between(Sample.of_text("hello", each(Grade.all)).puzzle_sheet(), ">The sampler</text>", "</g>")
  grid = grid_in(drawn)
  [first, second] = labels_in(drawn) else panic("the key has two names")
  expect grid.marks == [:whole(:knit), :whole(:purl)]
  expect (first.words, second.words) == ("knit (write V)", "purl (write –)")
  expect grid.lefts[0] < first.x < grid.lefts[1] < second.x
}

test "the sampler shows each letter beside its stitches" {
  entries =
    Sample.of_text("hello", :easy).puzzle_sheet().split_text("<g class=\"letter\"").list()[1..]
  expect entries.size == 32
  for at, name in ["space"]
      + "A B C D E F G H I J K L M N O P Q R S T U V W X Y Z . , &#39; ! ?".words().list() {
    entry = entries[at].cut_text("</g>").0
    expect entry.contains(">{name}</text>")
    digits = marks_in(entry).map(mark => if mark == :whole(:purl) { "1" } else { "0" })
    expect digits.join("") == at.to_radix(2, 5)
  }
}

test "the example has an A running leftward, and a reversed one running rightward above it" {
  drawn = between(Sample.of_text("hello", :easy).puzzle_sheet(), "Both of these spell A<", "</g>")
  expect marks_in(drawn) == (pattern("pkkkk") + pattern("ppppk")).map(stitch => Mark.whole(stitch))
  expect drawn.contains("M520 180l32 -19v38z\" fill=\"{Yarn.moss.ink}\"")
  expect drawn.contains("M-20 50l-32 -19v38z\" fill=\"#fff\"")
}

test "each cable's cord runs from its first stitch to its last" {
  sample = Sample.of_text("you are a marvel", each(Grade.hard, Grade.expert))
  puzzle = sample.scarf.puzzle
  sheet = sample.puzzle_sheet()
  cords = sheet.split_text("<g class=\"cable\">").list()[1..]
  for at, cable in puzzle.layout.cables {
    // There are 24 rows of 15, and a gutter of 26 after every five stitches.
    top = 100 * (23 - cable.first_cell / 15)
    first = cable.first_cell % 15
    last = first + 2 * cable.group_size - 1
    path = between(cords[at], " d=\"", "\"")
    expect path.starts_with("M{100 * first + first / 5 * 26 - 4} {top + 50}q")
    expect path.contains("H{100 * last + last / 5 * 26 + 104 - 45}q45 0")
  }
}

test "row 1 starts at the bottom right, and row 2 at the left with a hollow arrow" {
  lines = Sample.of_text("you are a marvel", :easy).puzzle_sheet().lines()
  expect lines.any(
    line => line.contains("M1590 2350l32 -19v38z\" fill=\"#21341d\"")
      and line.ends_with(">1</text>")
  )
  expect lines.any(
    line => line.contains("M-38 2250l-32 -19v38z\" fill=\"#fff\"") and line.ends_with(">2</text>")
  )
}

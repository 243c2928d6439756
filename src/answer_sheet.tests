import ./knitting { Cable }
import ./puzzle { Mark }
import ./reader {
  Side, between, chart_on, grid_in, labels_in, layout_in, marks_in, numbers_in, paragraphs_under,
}
import ./sampler { Message }
import ./samples { Sample }
import ./scarf { Grade }
import ./stitch { Stitch }
import ./tally { Term }

data Knitted { yarn: List<Stitch>, face: List<Stitch>, cables: List<Cable> }

// Follows the written rows as a knitter would, with no help from the code that wrote them.
fn knit_by_hand(cast_on: Int, rows: [Str]) -> Knitted {
  var yarn = List<Stitch>(), face = List<Stitch>(), cables = List<Cable>(), is_right_side = true
  for row in rows {
    var needle = List<Stitch>(), held = List<Stitch>(), cable_start = 0
    for word in row.replace("[", "[ ").replace("]", " ]").words() {
      match word {
        "[" => cable_start = needle.size
        "/" => held = needle.split_off(cable_start)
        "]" => {
          needle.extend(held)

          // The notes say that the left loop is worked first, which is only so on the right side.
          expect is_right_side and needle.size - cable_start == 2 * held.size
          cables.push(Cable {
            first_cell: face.size + cast_on - needle.size,
            group_size: held.size,
          })
        }
        else => {
          count = word[1..].to_int() else panic("a run of stitches has a count")
          stitch: Stitch = if word[0] == 'k' { :knit } else { :purl }
          needle.grow_by(count, stitch)
          yarn.grow_by(count, stitch)
        }
      }
    }

    expect needle.size == cast_on

    // The first stitch worked is on the knitter's right, and the back of a knit is a purl.
    face += if is_right_side {
      needle.reversed()
    } else {
      needle.map(stitch => if stitch == :knit { Stitch.purl } else { Stitch.knit })
    }

    is_right_side = not is_right_side
  }

  Knitted { yarn, face, cables }
}

test "knitting the written rows gives the chart, the puzzle's stitches and the message" (
  message: Message,
  grade: Grade,
  seed: u32,
) {
  sample = Sample(message, grade, seed)
  sheet = sample.answer_sheet()
  rows = sheet.split_text("<text class=\"row\"").list()[1..].map(tag => between(tag, ">", "<"))
  [cast_on, 1, last_row] = numbers_in(paragraphs_under(sheet, "To knit it")[0])
    else panic("the notes say what to cast on, and which rows to work")
  expect rows.size == last_row
  knitted = knit_by_hand(cast_on, rows)

  layout = Layout { width: cast_on, rows: last_row, cables: knitted.cables }
  expect layout_in(chart_on(sheet)) == layout
  expect sample.scarf.puzzle.layout == layout

  charted = marks_in(chart_on(sheet))
  expect charted == knitted.face.map(stitch => Mark.whole(stitch))
  expect charted.size == sample.scarf.puzzle.marks.size
  for cell, mark in sample.scarf.puzzle.marks {
    if mark is :whole(_) { expect charted[cell] == mark }
  }

  for at, stitches in knitted.yarn.chunks(5).list() {
    digits = stitches.map(stitch => if stitch == :purl { "1" } else { "0" }).join("")
    expect digits.parse_digits(2) == message[at % message.size]
  }
}

test "the chart numbers each column, and each row where it starts, and shades what was mended" (
  message: Message,
  grade: Grade,
  seed: u32,
) {
  sample = Sample(message, grade, seed)
  drawn = chart_on(sample.answer_sheet())
  grid = grid_in(drawn)
  expect reader.column_labels_in(drawn)
    == List.filled_by(grid.lefts.size, column => List.filled(2, "{column + 1}"))

  numbers = labels_in(drawn).filter(label => not grid.is_past_an_end(label))
  expect numbers.size == grid.tops.size
  for row, number in numbers {
    side: Side = if (row + 1) % 2 == 1 { :right } else { :left }
    expect number.words == "{row + 1}" and grid.margin_at(number.x, number.y) == (row, side)
  }

  shaded = between(drawn, "<path d=\"", "\"")
  var mended = ""
  for cell, mark in sample.scarf.puzzle.marks {
    if mark is :whole(_) { continue }
    width = grid.lefts.size
    mended += "M{grid.lefts[cell % width]} {grid.tops[cell / width]}h100v100h-100z"
  }

  expect shaded == mended
}

test "the message is at the top, and each row's letters and words are level with it in the chart" (
  message: Message,
  grade: Grade,
  seed: u32,
) {
  sheet = Sample(message, grade, seed).answer_sheet()
  spelled = message.map(letter => "·ABCDEFGHIJKLMNOPQRSTUVWXYZ.,'!?".char_list()[letter])
  expect reader.message_on(sheet)
    == spelled.map(letter => "{letter}").join("").replace("·", " ").trim()

  grid = grid_in(chart_on(sheet))
  top = numbers_in(between(chart_on(sheet), "translate(", ")"))[1]
  scale = between(chart_on(sheet), "scale(", ")").to_float() else panic("the chart has a scale")
  per_row = grid.lefts.size / 5

  // Each row has a label for each of its letters, and then one for its words.
  lines = labels_in(between(sheet, "Work as</text></g>", "</g>")).chunks(per_row + 1).list()
  expect lines.size == grid.tops.size
  for row, line in lines {
    expect line.map(label => label.x).is_sorted()
    for label in line {
      expect grid.row_at((F64(label.y - top) / scale).to_int_clamped(-1, 9999)) == row
    }

    for at in 0..per_row {
      expect line[at].words == "{spelled[(row * per_row + at) % spelled.size]}"
    }
  }
}

// knit_by_hand is written from these words, so the two have to change together.
test "the notes say how to read the chart, and how to work a cable if there is one" {
  (grade, group) = each((Grade.easy, 0), (Grade.medium, 0), (Grade.hard, 2), (Grade.expert, 3))
  sheet = Sample.of_text("you are a marvel", grade).answer_sheet()
  start = "Cast on 15 stitches. Work rows 1 to 24 from the bottom up, turning after each. Bind off, and add tassels if you like."
  key = "The chart shows the right side. Read odd rows from the right: an empty square is a knit (k), and a dot is a purl (p). Read even rows from the left, on the wrong side: purl the empty squares, and knit the dots."
  cable = "Brackets mark a cable. Work its first {group} stitches, slip them onto a cable needle and hold it in front. Work the next {group}, and then slip the held ones back onto the right needle. The chart shows them once crossed, so the left loop is worked first."
  end = "Shaded squares were eaten, or lay under a daisy. Work them like any other."
  notes: List<Text> = if group == 0 { [start, key, end] } else { [start, key, cable, end] }
  expect paragraphs_under(sheet, "To knit it") == notes
}

test "a step names its daisies by row and column, and its stitches by letter" {
  found: List<Term> = [Term { slot: 16, stitch: :purl }, Term { slot: 4, stitch: :knit }]
  expect explain(Layout { width: 10, rows: 22 }, Step { daisies: [11, 57], found })
    == "At row 2, column 2 and row 6, column 8: 1.5 is a knit, 4.2 is a purl."
}

test "the reasoning stays inside the border" (message: Message, seed: u32) {
  sheet = Sample(message, :expert, seed).answer_sheet()
  last_line = sheet.split_text("<text ").last() else panic("the sheet has text")
  expect last_line.contains("purl.<") or last_line.contains("knit.<")
  expect between(last_line, " y=\"", "\"").to_int() is some(y) and y <= page.bottom
}

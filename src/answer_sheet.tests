import random
import ./design { design }
import ./puzzle { Mark }
import ./reader { between, marks_in }
import ./sampler { Message }
import ./scarf { Grade }
import ./stitch { Stitch }
import ./tally { Term }

data Knitted { yarn: List<Stitch>, face: List<Stitch> }

// Follows the written rows as a knitter would, with no help from the code that wrote them.
fn knit_by_hand(rows: [Str]) -> Knitted {
  var yarn = List<Stitch>(), face = List<Stitch>(), is_right_side = true
  for row in rows {
    var needle = List<Stitch>(), held = List<Stitch>(), cable_start = 0
    for word in row.replace("[", "[ ").replace("]", " ]").words() {
      match word {
        "[" => cable_start = needle.size
        "/" => held = needle.split_off(cable_start)
        "]" => needle.extend(held)
        else => {
          count = word[1..].to_int() else panic("a run of stitches has a count")
          stitch: Stitch = if word[0] == 'k' { :knit } else { :purl }
          needle.grow_by(count, stitch)
          yarn.grow_by(count, stitch)
        }
      }
    }

    // The first stitch worked is on the knitter's right, and the back of a knit is a purl.
    face += if is_right_side {
      needle.reversed()
    } else {
      needle.map(stitch => if stitch == :knit { Stitch.purl } else { Stitch.knit })
    }

    is_right_side = not is_right_side
  }

  Knitted { yarn, face }
}

fn sheet_of(scarf: Scarf) -> Text {
  draw(scarf, Edition { seed: 1, grade: scarf.grade, yarn: :moss, border: :vine })
}

test "knitting the written rows gives the chart, the puzzle's stitches and the message" (
  message: Message,
  grade: Grade,
  seed: u32,
) {
  var rng = random.new(seed)
  scarf = design(message, grade, edit rng)
  sheet = sheet_of(scarf)
  rows = sheet.split_text("<text class=\"row\"").list()[1..].map(tag => between(tag, ">", "<"))
  knitted = knit_by_hand(rows)

  charted = marks_in(between(sheet, "<g id=\"chart\"", "</svg>"))
  expect charted == knitted.face.map(stitch => Mark.whole(stitch))
  expect charted.size == scarf.puzzle.marks.size
  for cell, mark in scarf.puzzle.marks {
    if mark is :whole(_) { expect charted[cell] == mark }
  }

  for at, stitches in knitted.yarn.chunks(5).list() {
    digits = stitches.map(stitch => if stitch == :purl { "1" } else { "0" }).join("")
    expect digits.parse_digits(2) == message[at % message.size]
  }
}

test "a step names its daisies by row and column, and its stitches by letter" {
  found: List<Term> = [Term { slot: 16, stitch: :purl }, Term { slot: 4, stitch: :knit }]
  expect explain(Layout { width: 10, rows: 22 }, Step { daisies: [11, 57], found })
    == "At row 2, column 2 and row 6, column 8: 1.5 is a knit, 4.2 is a purl."
}

test "the reasoning stays inside the border" (message: Message, seed: u32) {
  var rng = random.new(seed)
  sheet = sheet_of(design(message, :expert, edit rng))
  last_line = sheet.split_text("<text ").last() else panic("the sheet has text")
  expect last_line.contains("purl.<") or last_line.contains("knit.<")
  expect between(last_line, " y=\"", "\"").to_int() is some(y) and y <= page.bottom
}

// The answer: the message, and a chart and written rows from which the scarf can be knitted.
import markup
import ./knitting { Layout, is_turned }
import ./names { findings, place_name }
import ./page { Edition }
import ./sampler { stitches_per_letter }
import ./scarf { Scarf }
import ./solver { Step }
import ./thread { Yarn, stitch_size }
import ./written_rows { written_row }

const chart_top = 590
const notes_top = 2080
const notes_width = 820

pub fn draw(scarf: Scarf, edition: Edition) -> Text {
  layout = scarf.puzzle.layout
  yarn = edition.yarn
  cell_size = min(880 / layout.width, 1380 / layout.rows)
  chart_left = page.left + 45
  second_column = page.right - notes_width
  parts: List<Html> = [
    banner(sampler.text_of(scarf.message).trim(), yarn),
    chart(scarf, chart_left, cell_size, yarn),
    rows_in_words(scarf, chart_left + layout.width * cell_size + 65, cell_size, yarn),
    page.heading("To knit it", page.left, notes_top, yarn),
    page.prose(knitting_notes(layout), page.left, notes_top + 48, notes_width, 28),
    page.heading("How it was mended", second_column, notes_top, yarn),
    page.prose(reasoning(scarf), second_column, notes_top + 48, notes_width, 26),
  ]
  page.sheet(edition, "the answer", parts)
}

fn banner(message: Str, yarn: Yarn) -> Html {
  // Even a message of nothing but Ws, each about as wide as the type is high, has to fit.
  wide_letters = message.bytes.count(byte => byte is 'M' | 'W')
  size = min(84, 160_000 / (74 * message.size + 30 * wide_letters))
  """
    <rect x="{page.left}" y="395" width="{page.right - page.left}" height="124" rx="30" fill="{yarn.pale}" stroke="{yarn.dark}" stroke-width="5" stroke-dasharray="16 13"/>
    <text id="message" x="{(page.left + page.right) / 2}" y="{457 + size / 3}" font-size="{size}" font-weight="bold" text-anchor="middle" fill="{yarn.dark}">{message}</text>

    """
}

// The usual kind of chart, which shows the face: a square is empty for a knit, and dotted for a
// purl. The squares that the solver had to fill are shaded.
fn chart(scarf: Scarf, left: Int, cell_size: Int, yarn: Yarn) -> Html {
  layout = scarf.puzzle.layout
  width = layout.width * stitch_size
  height = layout.rows * stitch_size
  var shading = "", squares = List<Html>(), extras = List<Html>()
  for cell, stitch in layout.knit(scarf.repeat) {
    (x, y) = corner_of(layout, cell)
    if scarf.puzzle.marks[cell] is not :whole(_) { shading += "M{x} {y}h100v100h-100z" }
    squares.push("<use href=\"#{stitch}-square\" x=\"{x}\" y=\"{y}\"/>\n")
  }

  for cable in layout.cables {
    (x, y) = corner_of(layout, cable.first_cell)
    extras.push(thread.figure_of_eight(x, x + cable.size() * stitch_size, y, yarn))
  }

  for row in 0..layout.rows {
    x = if is_turned(row) { -52 } else { width + 52 }
    y = corner_of(layout, row * layout.width).1 + 70
    extras.push("<text x=\"{x}\" y=\"{y}\">{row + 1}</text>\n")
  }

  for y in [-20, height + 56] {
    for column in 0..layout.width {
      extras.push("<text x=\"{column * stitch_size + 50}\" y=\"{y}\">{column + 1}</text>\n")
    }
  }

  var heavy_lines = "M0 0H{width}V{height}H0z"
  for column in stitches_per_letter..layout.width by stitches_per_letter {
    heavy_lines += "M{column * stitch_size} 0V{height}"
  }

  """
    <defs><rect id="knit-square" width="100" height="100" fill="none" stroke="#777" stroke-width="3"/>
    <g id="purl-square"><use href="#knit-square"/><circle cx="50" cy="50" r="22" fill="{yarn.ink}"/></g></defs>
    <g id="chart" transform="translate({left} {chart_top}) scale({F64(cell_size) / 100.0})" font-size="56" text-anchor="middle">
    <path d="{shading}" fill="{yarn.ground}" opacity="0.6"/>
    {squares}<path d="{heavy_lines}" fill="none" stroke="{yarn.ink}" stroke-width="8"/>
    {extras}</g>

    """
}

fn corner_of(layout: Layout, cell: Size) -> (Int, Int) {
  (layout.column_of(cell) * stitch_size, (layout.rows - 1 - layout.row_of(cell)) * stitch_size)
}

// Beside each row of the chart: the letters that it spells, and how to work it.
fn rows_in_words(scarf: Scarf, left: Int, cell_size: Int, yarn: Yarn) -> Html {
  layout = scarf.puzzle.layout
  letters_per_row = layout.width / stitches_per_letter
  words_left = left + 28 * letters_per_row + 24
  rows = List.filled_by(layout.rows, row => written_row(layout, scarf.repeat, row))
  longest = rows.map(row => row.size).max() else panic("a scarf has rows")
  font_size = min(32, page.font_size_to_fit(page.right - words_left, longest))
  var parts = List<Html>()
  for row, words in rows {
    y = chart_top + (layout.rows - row) * cell_size - cell_size / 2 + 9
    for at in 0..letters_per_row {
      letter = scarf.message[(row * letters_per_row + at) % scarf.message.size]
      name = sampler.text_of([letter]).replace(" ", "·")
      parts.push(
        "<text x=\"{left + 28 * at + 12}\" y=\"{y}\" font-size=\"27\" font-weight=\"bold\" text-anchor=\"middle\" fill=\"{yarn.dark}\">{name}</text>"
      )
    }

    parts.push("<text class=\"row\" x=\"{words_left}\" y=\"{y}\">{words}</text>\n")
  }

  """
    <g font-size="26" font-style="italic"><text x="{left}" y="{chart_top - 16}">Spells</text><text x="{words_left}" y="{chart_top - 16}">Work as</text></g>
    <g font-size="{font_size}">
    {parts}</g>

    """
}

fn knitting_notes(layout: Layout) -> List<Text> {
  var notes: List<Text> = [
    "Cast on {layout.width} stitches. Work rows 1 to {layout.rows} from the bottom up, turning after each. Bind off, and add tassels if you like.",
    "The chart shows the right side. Read odd rows from the right: an empty square is a knit (k), and a dot is a purl (p). Read even rows from the left, on the wrong side: purl the empty squares, and knit the dots.",
  ]
  if layout.cables.first() is some(cable) {
    notes.push(
      "Brackets mark a cable. Work its first {cable.group_size} stitches, slip them onto a cable needle and hold it in front. Work the next {cable.group_size}, and then slip the held ones back onto the right needle. The chart shows them once crossed, so the left loop is worked first."
    )
  }

  notes.push("Shaded squares were eaten, or lay under a daisy. Work them like any other.")
  notes
}

// For a solver who's stuck: each deduction, in an order that works.
fn reasoning(scarf: Scarf) -> List<Text> {
  length = "The repeat has {scarf.message.size} letters"
  if scarf.steps.is_empty() {
    return ["{length}, and each of its stitches survives somewhere."]
  }

  var lines: List<Text> = [
    "{length}. Carry the surviving stitches, and the daisies give the rest. Columns count from the left, and 4.2 means the second stitch of the fourth letter.",
  ]
  for step in scarf.steps { lines.push(explain(scarf.puzzle.layout, step)) }
  lines
}

fn explain(layout: Layout, step: Step) -> Text {
  daisies = step.daisies.map(cell => place_name(layout, cell))
  "At {daisies.join(" and ")}: {findings(step.found)}."
}

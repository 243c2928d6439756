// The hints, one under another. It's drawn from them and the puzzle, and never sees the message.
import markup
import ./page { Edition }
import ./thread { Yarn }

const full_width = page.right - page.left
const font_size = 28

// The most room that's left around a hint, when there are few of them.
const max_spare = 44

const notes: List<Text> = [
  "Cover the hints with a piece of paper, and slide it down to the next dotted line when you’re stuck. A row and a column say where a stitch lies on the puzzle, with any cables still crossed. Columns count from the left.",
  "4.2 means the second stitch of the fourth letter of the repeat, as it was knitted. On a turned row it shows as its opposite.",
]

pub fn draw(hints: [Text], edition: Edition) -> Text {
  yarn = edition.yarn
  hints_top = 600
  parts: List<Html> = [
    page.heading("How to use them", page.left, page.top + 30, yarn),
    page.prose(notes, page.left, page.top + 72, full_width, font_size),
    page.heading("The hints", page.left, hints_top, yarn),
    strips(hints, hints_top + 18, yarn),
  ]
  page.sheet(edition, "the hints", parts)
}

// Each hint has a strip of the page to itself, with a line below it to rest the paper on.
fn strips(hints: [Text], top: Int, yarn: Yarn) -> Html {
  heights = hints.map(hint => page.height_of(hint, full_width, font_size))
  spare = min((page.bottom - top - heights.sum()) / hints.size, max_spare)
  var parts = List<Html>(), y = top
  for at, hint in hints {
    words = page.prose([hint], page.left, y + spare / 2 + font_size * 9 / 10, full_width, font_size)
    y += heights[at] + spare
    parts.push("""
      <g class="hint">{words}<path d="M{page.left} {y}H{page.right}" stroke="{yarn.dark}" stroke-width="2" stroke-dasharray="2 8" stroke-linecap="round"/></g>

      """)
  }

  Html.join(parts)
}

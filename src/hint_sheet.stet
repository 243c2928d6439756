// The hints, one under another. It's drawn from them and the puzzle, and never sees the message.
import markup
import ./lessons { Lesson }
import ./page { Edition }
import ./puzzle { Puzzle }
import ./thread { Yarn }

const full_width = page.right - page.left
const font_size = 28
const caption_size = 25

// The notes are at the top, and the lessons begin below their last line. The place of a lesson, or
// of what follows a row of them, is the baseline of its heading.
const lessons_top = page.top + 222

// Up to three basic lessons share a row. Each has its caption below its picture, and the row is
// high enough for the longest caption.
const basic_gap = 45
const basic_width = (full_width - 2 * basic_gap) / 3
const basic_caption_top = 220
const basic_row_height = 350

// The two lessons on pairs of daisies share the next. Each has its caption beside its picture, and
// level with the top of it, which saves room for the expert's many hints.
const pair_gap = 20
const pair_width = (full_width - pair_gap) / 2
const pair_picture_width = 405
const pair_caption_top = 44
const pair_row_height = 280

// The most room that's left around a hint, when there are few of them.
const max_spare = 44

const notes: List<Text> = [
  "Cover the hints with a piece of paper, and slide it down to the next dotted line when you’re stuck. A row and a column say where a stitch lies on the puzzle, with any cables still crossed. Columns count from the left.",
  "4.2 means the second stitch of the fourth letter of the repeat, as it was knitted. On a turned row it shows as its opposite.",
]

pub fn draw(hints: [Text], puzzle: Puzzle, edition: Edition) -> Text {
  yarn = edition.yarn
  var parts: List<Html> = [
    page.heading("How to use them", page.left, page.top + 30, yarn),
    page.prose(notes, page.left, page.top + 72, full_width, font_size),
  ]
  var y = lessons_top
  for at, lesson in basics(puzzle, yarn) {
    x = page.left + at * (basic_width + basic_gap)
    parts.push(picture(lesson, x, y, yarn))
    parts.push(page.prose([lesson.caption], x, y + basic_caption_top, basic_width, caption_size))
  }

  y += basic_row_height
  if edition.grade.needs is :compare_daisies {
    for at, lesson in lessons.pairs(yarn) {
      x = page.left + at * (pair_width + pair_gap)
      parts.push(picture(lesson, x, y, yarn))
      left = x + pair_picture_width
      width = pair_width - pair_picture_width
      parts.push(page.prose([lesson.caption], left, y + pair_caption_top, width, caption_size))
    }

    y += pair_row_height
  }

  parts.push(page.heading("The hints", page.left, y, yarn))
  parts.push(strips(hints, y + 18, yarn))
  page.sheet(edition, "the hints", parts)
}

// Gives only the lessons that this scarf needs.
fn basics(puzzle: Puzzle, yarn: Yarn) -> List<Lesson> {
  var needed: List<Lesson> = [lessons.turned_row(yarn)]
  if puzzle.layout.cables.first() is some(cable) {
    needed.push(lessons.cable(cable.group_size, yarn))
  }

  if puzzle.marks.any(mark => mark is :daisy(_)) { needed.push(lessons.daisy(yarn)) }
  needed
}

// Draws a lesson's title on this baseline, and its picture below, with room for an arrow on its
// left.
fn picture(lesson: Lesson, x: Int, y: Int, yarn: Yarn) -> Html {
  """
    {page.heading(lesson.title, x, y, yarn)}<g class="lesson" transform="translate({x + 32} {y + 26}) scale(0.5)">
    {lesson.picture}</g>

    """
}

// Each hint has a strip of the page to itself, with a line below it to rest the paper on.
fn strips(hints: [Text], top: Int, yarn: Yarn) -> Html {
  heights = hints.map(hint => page.height_of(hint, full_width, font_size))
  spare = min((page.bottom - top - heights.sum()) / hints.size, max_spare)
  var parts = List<Html>(), y = top
  for at, hint in hints {
    words = page.prose([hint], page.left, y + spare / 2 + font_size * 9 / 10, full_width, font_size)
    y += heights[at] + spare
    parts.push("""
      <g class="hint">{words}<path d="M{page.left} {y}H{page.right}" stroke="{yarn.dark}" stroke-width="2" stroke-dasharray="2 8" stroke-linecap="round"/></g>

      """)
  }

  Html.join(parts)
}

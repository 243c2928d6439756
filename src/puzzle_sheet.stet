// The sheet that a solver is handed. It's drawn from the puzzle alone, and never sees the answer.
import markup
import random
import ./knitting { Layout }
import ./page { Edition }
import ./puzzle { Puzzle }
import ./sampler { Letter, stitches_per_letter }
import ./scarf_picture
import ./solver { Deduction }
import ./thread { Yarn, draw_stitch, stitch_size }

// The scarf is on the left, with the sampler and the instructions beside it, and the boxes below.
const column_left = 1375
const column_width = page.right - column_left
const instructions_top = 1290
const boxes_top = 2260

pub fn draw(puzzle: Puzzle, edition: Edition) -> Text {
  var rng = random.new(edition.seed)
  yarn = edition.yarn
  var parts: List<Html> = [
    scarf_picture.draw(puzzle, yarn, page.left - 10, page.top, 1170, 1820, edit rng),
    page.heading("The sampler", column_left, page.top + 40, yarn),
    key(page.top + 62),
    draw_sampler(page.top + 128, yarn),
    page.heading("How to mend it", column_left, instructions_top, yarn),
    page.prose(
      instructions(puzzle, edition.grade.needs),
      column_left,
      instructions_top + 46,
      column_width,
      28,
    ),
    page.heading("One repeat, in the order it was knitted", page.left, boxes_top, yarn),
    boxes(puzzle.longest, yarn),
  ]

  // The harder scarves need this space for their rules.
  if not puzzle.hides_length() { parts.push(example(1950, yarn)) }
  page.sheet(edition, challenge(edition.grade.needs), parts)
}

table challenge(hardest: Deduction) -> Str {
  :carry           => "carry stitches from one repeat to another"
  :count_daisy     => "count around the daisies"
  :find_length     => "find the hidden repeat"
  :compare_daisies => "play one daisy off against another"
}

// Gives only the rules that this scarf needs.
fn instructions(puzzle: Puzzle, hardest: Deduction) -> List<Text> {
  var paragraphs: List<Text> = [
    "Start at row 1 and follow the arrows. The yarn spells one message over and over, five stitches to a letter, in the sampler’s order.",
    "The knitting turns at every row. After a hollow arrow, read each knit as a purl and each purl as a knit.",
  ]
  paragraphs.push(
    if puzzle.hides_length() {
      "The repeat is {puzzle.shortest} to {puzzle.longest} letters long, counting spaces. At only one length does every stitch agree with its copies. Find it, and carry stitches into the holes."
    } else {
      "The repeat is {puzzle.longest} letters long, counting spaces. Carry each surviving stitch to the same place in the other repeats."
    }
  )
  if not puzzle.layout.cables.is_empty() {
    paragraphs.push(
      "The groups in a cable’s two loops have swapped places. Swap them back before you read them."
    )
  }

  if puzzle.marks.any(mark => mark is :daisy(_)) {
    paragraphs.push(
      "A daisy hides one stitch. It counts the purls in the eight places around it, just as they look on the mended scarf."
    )
  }

  if hardest is :compare_daisies {
    paragraphs.push(
      "If no daisy is enough alone, compare two that touch copies of the same stitches."
    )
  }

  paragraphs.push("You never need to guess.")
  paragraphs
}

// Names the two stitches, and shows how to write each in pencil.
fn key(top: Int) -> Html {
  """
    <g transform="translate({column_left} {top}) scale(0.44)" font-size="66">
    {draw_stitch(:knit, 0, 0)}<text x="120" y="72">knit (write V)</text>
    {draw_stitch(:purl, 620, 0)}<text x="740" y="72">purl (write –)</text></g>

    """
}

fn draw_sampler(top: Int, yarn: Yarn) -> Html {
  rows = sampler.alphabet.size / 2
  var entries = List<Html>()
  for letter in 0..sampler.alphabet.size {
    entries.push(sampler_entry(letter, letter / rows * 700, letter % rows * 116, yarn))
  }

  """
    <g id="sampler" transform="translate({column_left} {top}) scale(0.385)" font-size="92" font-weight="bold" text-anchor="middle">
    {entries}</g>

    """
}

fn sampler_entry(letter: Letter, x: Int, y: Int, yarn: Yarn) -> Html {
  name = sampler.text_of([letter])
  label: Html = if name == " " {
    "<text x=\"62\" y=\"66\" font-size=\"54\" font-weight=\"normal\" font-style=\"italic\">space</text>"
  } else {
    "<text x=\"70\" y=\"80\">{name}</text>"
  }

  var stitches = List<Html>()
  for at, stitch in sampler.pattern_of(letter) {
    stitches.push(draw_stitch(stitch, 150 + at * stitch_size, 0))
  }

  """
    <g class="letter" transform="translate({x} {y})">{label}<rect x="140" y="-3" width="520" height="106" rx="26" fill="{yarn.ground}" opacity="0.6"/>
    {stitches}</g>

    """
}

// Shows one letter as it looks on each kind of row.
fn example(top: Int, yarn: Yarn) -> Html {
  layout = Layout { width: stitches_per_letter, rows: 2 }
  var parts = List<Html>()
  for cell, stitch in layout.knit(sampler.pattern_of(1)) {
    parts.push(
      draw_stitch(stitch, layout.column_of(cell) * stitch_size, 130 - 130 * layout.row_of(cell))
    )
  }

  """
    {page.heading("Both of these spell A", column_left, top, yarn)}<g id="example" transform="translate({column_left + 50} {top + 36}) scale(0.6)">
    {parts}{scarf_picture.arrow(:turned, -20, 50, yarn)}{scarf_picture.arrow(:plain, 520, 180, yarn)}</g>

    """
}

table boxes_per_row(letters: Int) -> Int {
  0..=21  => 7
  22..=32 => 8
  else    => 10
}

// For each letter, a numbered place for its stitches, with a line above to write it on.
fn boxes(letters: Int, yarn: Yarn) -> Html {
  per_row = boxes_per_row(letters)
  pitch = (page.right - page.left + 14) / per_row
  size = (pitch - 14) / stitches_per_letter
  row_height = min((page.bottom - boxes_top - 10) / letters.ceil_div(per_row), 150)
  var parts = List<Html>()
  for at in 0..letters {
    x = page.left + at % per_row * pitch
    y = boxes_top + 10 + (at / per_row + 1) * row_height - size
    dividers =
      List.filled_by(stitches_per_letter - 1, n => "M{x + (n + 1) * size} {y}v{size}").join("")
    parts.push("""
      <g class="box"><text x="{x + 2}" y="{y - 9}">{at + 1}</text><g fill="none" stroke="{yarn.dark}"><rect x="{x}" y="{y}" width="{stitches_per_letter * size}" height="{size}" rx="7" stroke-width="2.5"/><path d="{dividers}M{x + 3 * size / 2} {y - 10}h{2 * size}" stroke-width="1.5" stroke-dasharray="4 4"/></g></g>

      """)
  }

  "<g font-size=\"22\">\n{parts}</g>\n"
}

// Draws the moth-eaten scarf. It's given only the puzzle, so it can't show what was eaten.
import markup
import random { Rng }
import ./knitting { Cable, Layout, is_turned }
import ./puzzle { Puzzle }
import ./sampler { stitches_per_letter }
import ./thread { Yarn, cord, draw_daisy, draw_gap, draw_stitch, stitch_size }

// The space between one letter's stitches and the next's.
pub const gutter = 26

// A white hem at each end has the column numbers.
const hem = 76

// The room beside the fabric for row numbers, and above and below it for hems and tassels.
const side_margin = 140
const end_margin = hem + 170

fn fabric_width(layout: Layout) -> Int { left_of(layout, layout.width - 1) + stitch_size }

fn fabric_height(layout: Layout) -> Int { layout.rows * stitch_size }

fn left_of(layout: Layout, cell: Size) -> Int {
  column = layout.column_of(cell)
  column * stitch_size + column / stitches_per_letter * gutter
}

fn top_of(layout: Layout, cell: Size) -> Int {
  (layout.rows - 1 - layout.row_of(cell)) * stitch_size
}

// Draws the scarf as large as will fit in the middle of this part of the page.
pub fn draw(
  puzzle: Puzzle,
  yarn: Yarn,
  x: Int,
  y: Int,
  width: Int,
  height: Int,
  edit rng: Rng,
) -> Html {
  layout = puzzle.layout
  view_width = fabric_width(layout) + 2 * side_margin
  view_height = fabric_height(layout) + 2 * end_margin
  parts: List<Html> = [
    ground(layout, yarn),
    holes(puzzle, yarn, edit rng),
    hems(layout, yarn),
    seams(layout, yarn),
    ends(layout, yarn, edit rng),
    loose_ends(puzzle, yarn, edit rng),
    stitches(puzzle),
    Html.join(layout.cables.map(cable => draw_cable(layout, cable, yarn))),
    daisies(puzzle),
    row_numbers(layout, yarn),
  ]
  """
    <svg id="scarf" x="{x}" y="{y}" width="{width}" height="{height}" viewBox="{-side_margin} {-end_margin} {view_width} {view_height}" overflow="visible">
    {parts}</svg>

    """
}

fn ground(layout: Layout, yarn: Yarn) -> Html {
  """
    <rect x="-18" y="-18" width="{fabric_width(layout) + 36}" height="{fabric_height(layout) + 36}" fill="{yarn.ground}"/>

    """
}

fn hems(layout: Layout, yarn: Yarn) -> Html {
  var parts = List<Html>()
  for (top, baseline) in [(-18 - hem, 59), (fabric_height(layout) + 18, 51)] {
    parts.push("""
      <rect x="-18" y="{top}" width="{fabric_width(layout) + 36}" height="{hem}" fill="#fff" stroke="{yarn.ink}" stroke-width="4"/>

      """)
    for column in 0..layout.width {
      x = left_of(layout, column) + 50
      parts.push("<text x=\"{x}\" y=\"{top + baseline}\">{column + 1}</text>\n")
    }
  }

  "<g font-size=\"50\" text-anchor=\"middle\">{parts}</g>\n"
}

// A cord runs up each side, and a tacking thread between one letter and the next.
fn seams(layout: Layout, yarn: Yarn) -> Html {
  height = fabric_height(layout)
  var tacking = ""
  for column in stitches_per_letter..layout.width by stitches_per_letter {
    tacking += "M{left_of(layout, column) - gutter / 2} 10V{height}"
  }

  length = height + 36 + 2 * hem
  sides = cord(
    "M-18 {-18 - hem}v{length}M{fabric_width(layout) + 18} {-18 - hem}v{length}",
    16,
    yarn.ground,
    yarn,
  )
  """
    {sides}<path d="{tacking}" stroke="{yarn.ink}" stroke-width="7" stroke-dasharray="28 22" stroke-linecap="round"/>

    """
}

// Each hole is a heap of overlapping circles, drawn once large for its rim and again in white.
fn holes(puzzle: Puzzle, yarn: Yarn, edit rng: Rng) -> Html {
  layout = puzzle.layout
  var blots = ""
  for cell, mark in puzzle.marks {
    if mark is not :eaten { continue }
    x = left_of(layout, cell) + 50
    y = top_of(layout, cell) + 50
    blots += "M{x + rng.between(-7, 7)} {y + rng.between(-7, 7)}h1"
    for other in layout.beside(cell) {
      if other < cell or puzzle.marks[other] is not :eaten { continue }
      blots += "M{x} {y}L{left_of(layout, other) + 50} {top_of(layout, other) + 50}"
    }
  }

  """
    <g fill="none" stroke-linecap="round"><path d="{blots}" stroke="{yarn.ink}" stroke-width="136"/><path d="{blots}" stroke="#fff" stroke-width="128"/></g>

    """
}

// Bitten ends of yarn curl a little way into the holes, leaving room for a pencil.
fn loose_ends(puzzle: Puzzle, yarn: Yarn, edit rng: Rng) -> Html {
  layout = puzzle.layout
  var curls = ""
  for cell, mark in puzzle.marks {
    if mark is not :whole(_) or layout.is_in_cable(cell) { continue }
    for other in layout.beside(cell) {
      if not has_room_for_ends(puzzle, other) or rng.below(5) < 2 { continue }
      across = layout.column_of(other) - layout.column_of(cell)
      down = layout.row_of(cell) - layout.row_of(other)
      side = if rng.below(2) == 0 { 1 } else { -1 }
      x = left_of(layout, cell) + 50
      y = top_of(layout, cell) + 50
      points = [(25, 10), (85, -5), (rng.between(70, 88), rng.between(28, 44))].map(
        ((
          out,
          aside,
        )) => "{x + across * out + down * side * aside} {y + down * out + across * side * aside}"
      )
      curls += "M{points[0]}Q{points[1]} {points[2]}"
    }
  }

  cord(curls, 9, yarn.pale, yarn)
}

// In a small hole or a cable, pale ends would crowd together and look like a knit.
fn has_room_for_ends(puzzle: Puzzle, cell: Size) -> Bool {
  puzzle.marks[cell] is :eaten
    and not puzzle.layout.is_in_cable(cell)
    and puzzle.layout.beside(cell).count(other => puzzle.marks[other] is :eaten) >= 2
}

fn stitches(puzzle: Puzzle) -> Html {
  var parts = List<Html>()
  for cell, mark in puzzle.marks {
    x = left_of(puzzle.layout, cell)
    y = top_of(puzzle.layout, cell)
    drawn = match mark {
      :whole(stitch) => draw_stitch(stitch, x, y)
      :eaten => draw_gap(x, y)
      :daisy(_) => continue  // These go on top, since their petals overlap their neighbors.
    }

    parts.push(
      if puzzle.layout.is_in_cable(cell) { thread.inside_cord(drawn, x, y) } else { drawn }
    )
  }

  Html.join(parts)
}

fn daisies(puzzle: Puzzle) -> Html {
  var parts = List<Html>()
  for cell, mark in puzzle.marks {
    :daisy(purls) = mark else continue
    parts.push(draw_daisy(purls, left_of(puzzle.layout, cell), top_of(puzzle.layout, cell)))
  }

  Html.join(parts)
}

// A cord makes a figure of eight, with one loop around each of the groups that swap.
fn draw_cable(layout: Layout, cable: Cable, yarn: Yarn) -> Html {
  left = left_of(layout, cable.first_cell) - 4
  right = left_of(layout, cable.first_cell + cable.size() - 1) + stitch_size + 4
  thread.figure_of_eight(left, right, top_of(layout, cable.first_cell), yarn)
}

// The chain along each hem, and the tassels that hang from it.
fn ends(layout: Layout, yarn: Yarn, edit rng: Rng) -> Html {
  var parts = List<Html>()
  width = fabric_width(layout)
  for (y, outward) in [(-24 - hem, -1), (fabric_height(layout) + 24 + hem, 1)] {
    for at in 0..=layout.width / 2 {
      x = 30 + at * (width - 60) / (layout.width / 2)
      sway = rng.between(-14, 14)
      for spread in [-44, 44, -22, 22, 0] {
        length = rng.between(112, 138) - spread.abs() / 3
        parts.push(
          cord(
            "M{x} {y}q{spread / 2} {outward * 60} {spread + sway} {outward * length}",
            15,
            yarn.pale,
            yarn,
          )
        )
      }

      parts.push(cord("M{x - 13} {y + outward * 33}h26", 17, yarn.dark, yarn))
    }

    for at in 0..=2 * layout.width {
      parts.push(
        cord("M{at * width / (2 * layout.width) - 16} {y + 6}l32 -12", 22, yarn.ground, yarn)
      )
    }
  }

  Html.join(parts)
}

// Each row is numbered where it starts.
fn row_numbers(layout: Layout, yarn: Yarn) -> Html {
  var parts = List<Html>()
  for row in 0..layout.rows {
    y = top_of(layout, row * layout.width) + 50
    (kind, tip, outward) = if is_turned(row) {
      (RowKind.turned, -38, -1)
    } else {
      (RowKind.plain, fabric_width(layout) + 38, 1)
    }

    parts.push("""
      {arrow(kind, tip, y, yarn)}<text x="{tip + outward * 70}" y="{y + 17}" font-size="50" text-anchor="middle">{row + 1}</text>

      """)
  }

  Html.join(parts)
}

pub type RowKind = plain | turned

// Points the way that the yarn runs along a row: leftward, or rightward and hollow if it's turned.
pub fn arrow(kind: RowKind, tip: Int, y: Int, yarn: Yarn) -> Html {
  (back, fill) = match kind {
    :plain => (32, yarn.ink)
    :turned => (-32, "#fff")
  }

  """
    <path d="M{tip} {y}l{back} -19v38z" fill="{fill}" stroke="{yarn.ink}" stroke-width="5" stroke-linejoin="round"/>
    """
}

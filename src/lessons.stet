// The hint sheet's worked pictures. Their stitches are invented, and owe nothing to any message.
import markup
import ./scarf_picture { arrow }
import ./thread { Yarn, draw_daisy, draw_gap, draw_stitch, stitch_size }

// A picture is in stitches of 100 units, from its top left corner, and is three stitches high.
pub data Lesson { title: Text, picture: Html, caption: Text }

// Where the lower of a picture's two rows is. Each row has numbers above it.
const upper = 40
const lower = 200

pub fn turned_row(yarn: Yarn) -> Lesson {
  parts: List<Html> = [
    numbered_row("kkpkp", [1, 2, 3, 4, 5], 0, upper, yarn),
    arrow(:turned, -26, upper + 50, yarn),
    label("on the scarf", 530, upper),
    numbered_row("ppkpk", [1, 2, 3, 4, 5], 0, lower, yarn),
    label("as knitted", 530, lower),
  ]
  Lesson {
    title: "A turned row",
    picture: Html.join(parts),
    caption: "After a hollow arrow, read from the left, and change each stitch to its opposite. Read other rows from the right, unchanged.",
  }
}

pub fn cable(group_size: Size, yarn: Yarn) -> Lesson {
  require group_size <= 3

  // These stitches are chosen so that swapping the groups looks neither like leaving them alone nor
  // like reversing the whole row.
  first = "kpp".last_bytes(group_size)
  second = "kpk".first_bytes(group_size)

  // The row is knitted from the right, so the numbers in each group count down from its left.
  first_numbers = List.filled_by(group_size, at => group_size - at)
  second_numbers = first_numbers.map(number => group_size + number)
  right = group_size * stitch_size + scarf_picture.gutter
  width = right + group_size * stitch_size
  parts: List<Html> = [
    numbered_row(first, first_numbers, 0, upper, yarn, is_in_cable: true),
    numbered_row(second, second_numbers, right, upper, yarn, is_in_cable: true),
    thread.figure_of_eight(-4, width + 4, upper, yarn),
    label("on the scarf", width + 90, upper),
    numbered_row(second, second_numbers, 0, lower, yarn),
    numbered_row(first, first_numbers, right, lower, yarn),
    arrow(:plain, width + 26, lower + 50, yarn),
    label("swapped back", width + 90, lower),
  ]
  Lesson {
    title: "A cable",
    picture: Html.join(parts),
    caption: "Swap the two loops back, keeping the order within each. Then read from the right. The numbers give the order of knitting.",
  }
}

pub fn daisy(yarn: Yarn) -> Lesson {
  parts: List<Html> = [
    patch(["k..", "p4k", "kkp"], 0, yarn),
    label("so", 352, 110),
    patch(["kpp", "p4k", "kkp"], 450, yarn),
  ]
  Lesson {
    title: "A daisy",
    picture: Html.join(parts),
    caption: "Carry in all that you can. This daisy counts 4 purls and has 2, so both gaps show purls. If it counted 2, both would show knits.",
  }
}

// The two ways that the solver compares daisies: by the difference of their counts, or by the sum.
pub fn pairs(yarn: Yarn) -> List<Lesson> {
  by_difference = Lesson {
    title: "Two daisies",
    picture: Html.join([
      patch(["wxy", "k3p", "pkk"], 0, yarn),
      patch(["xyz", "p5k", "kpp"], 400, yarn),
    ]),
    caption: "Each has a copy of x and y, showing the same way, so subtract. The left one counts 3 and has 2, so it lacks 1 purl. The right one lacks 2. Only w and z can make that difference, so z shows a purl and w a knit.",
  }

  by_sum = Lesson {
    title: "Two daisies, across a turn",
    picture: Html.join([
      patch(["wxy", "k4p", "pkk"], 0, yarn),
      patch(["zyx", "p5k", "kpp"], 400, yarn),
      arrow(:turned, 378, 60, yarn),
    ]),
    caption: "On the right, a turned row shows x and y as their opposites, so add. Each daisy lacks 2 purls, making 4. Just one copy of x shows a purl, and just one of y. That leaves 2, so w and z both show purls.",
  }

  [by_difference, by_sum]
}

// Draws three rows of three, from the top.
fn patch(rows: [Str], left: Int, yarn: Yarn) -> Html {
  var parts = List<Html>(), on_top = List<Html>()
  for row, symbols in rows {
    for column, symbol in symbols.bytes {
      drawn = draw_symbol(symbol, column * stitch_size, row * stitch_size)
      if symbol.is_digit() { on_top.push(drawn) } else { parts.push(drawn) }
    }
  }

  """
    <g class="patch" transform="translate({left} 10)">{ground(0, 0, 300, 300, yarn)}{parts}{on_top}</g>

    """
}

// A digit is a daisy, a dot is a gap, and w to z are gaps with names.
fn draw_symbol(symbol: u8, x: Int, y: Int) -> Html {
  match symbol {
    'k' => draw_stitch(:knit, x, y)
    'p' => draw_stitch(:purl, x, y)
    '.' => hole(x, y)
    'w'..='z' => """
      {hole(x, y)}<text x="{x + 50}" y="{y + 64}" font-size="64" font-style="italic" text-anchor="middle">{Char(symbol)}</text>
      """
    else => draw_daisy(symbol.to_digit(10) else panic("a picture has only those symbols"), x, y)
  }
}

fn hole(x: Int, y: Int) -> Html {
  """
    <rect x="{x}" y="{y}" width="100" height="100" rx="24" fill="#fff"/>{draw_gap(x, y)}
    """
}

fn numbered_row(
  symbols: Str,
  numbers: [Int],
  left: Int,
  top: Int,
  yarn: Yarn,
  is_in_cable: Bool = false,
) -> Html {
  var parts: List<Html> = [ground(left, top, symbols.size * stitch_size, stitch_size, yarn)]
  for at, symbol in symbols.bytes {
    x = left + at * stitch_size
    drawn = draw_symbol(symbol, x, top)
    parts.push(if is_in_cable { thread.inside_cord(drawn, x, top) } else { drawn })
    parts.push("""
      <text x="{x + 50}" y="{top - 16}" font-size="44" text-anchor="middle">{numbers[at]}</text>
      """)
  }

  Html.join(parts)
}

fn ground(left: Int, top: Int, width: Int, height: Int, yarn: Yarn) -> Html {
  """
    <rect x="{left - 10}" y="{top - 6}" width="{width + 20}" height="{height + 12}" rx="26" fill="{yarn.ground}"/>

    """
}

fn label(words: Str, x: Int, top: Int) -> Html {
  "<text x=\"{x}\" y=\"{top + 66}\" font-size=\"50\" font-style=\"italic\">{words}</text>\n"
}

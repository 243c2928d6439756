// The needlework around a sheet: its border, its title and its moths.
import markup
import ./thread { Yarn }

pub type Border = hearts | vine | herringbone | stars

// A border is a row of tiles along the x axis, each about this long and reaching 40 to either side.
const tile_length = 120

// Draws a border whose middle line is this far in from the edges of the page.
pub fn border(style: Border, yarn: Yarn, width: Int, height: Int, inset: Int) -> Html {
  across = width - 2 * inset
  down = height - 2 * inset
  sides = [
    (inset, inset, 0, across),
    (width - inset, inset, 90, down),
    (width - inset, height - inset, 180, across),
    (inset, height - inset, 270, down),
  ]
  var parts = List<Html>()
  for (x, y, angle, length) in sides {
    parts.push("<g transform=\"translate({x} {y}) rotate({angle})\">{side(length, yarn)}</g>\n")
  }

  for reach in [-50, 50] {
    parts.push("""
      <rect x="{inset + reach}" y="{inset + reach}" width="{across - 2 * reach}" height="{down - 2 * reach}" rx="24" stroke="{yarn.dark}" stroke-width="5" stroke-dasharray="16 13"/>
      """)
  }

  """
    <g fill="none" stroke-linecap="round" stroke-linejoin="round">
    <defs><g id="tile">{tile(style, yarn)}</g></defs>
    {parts}</g>

    """
}

// A rosette on the corner, and then as many tiles as reach the next one.
fn side(length: Int, yarn: Yarn) -> Html {
  room = length - 100
  count = room / tile_length
  stretch = F64(room) / F64(count * tile_length)
  tiles: List<Html> = List.filled_by(count, at => "<use href=\"#tile\" x=\"{at * tile_length}\"/>")
  petals = List.filled_by(8, at => chain_stitch(0, 0, 45 * at, 42, yarn.dark, yarn))
  """
    {petals}{knot(0, 0, 11, yarn)}<g transform="translate(50) scale({stretch.to_fixed(4)} 1)">{tiles}</g>
    """
}

fn tile(style: Border, yarn: Yarn) -> Html {
  match style {
    :hearts => Html.join([
      crosses(
        [" xx xx ", "xxxxxxx", "xxxxxxx", " xxxxx ", "  xxx  ", "   x   "],
        3,
        -33,
        11,
        yarn.dark,
      ),
      crosses([" x ", "x x", " x "], 84, -16, 11, yarn.leaf),
    ])
    :stars => Html.join([
      crosses(
        ["  x x  ", "  xxx  ", "xx x xx", " xx xx ", "xx x xx", "  xxx  ", "  x x  "],
        21,
        -38,
        11,
        yarn.dark,
      ),
      knot(0, -17, 7, yarn),
      knot(0, 17, 7, yarn),
    ])
    :vine => Html.join([
      strand("M0 0Q30 -26 60 0T120 0", yarn.leaf),
      chain_stitch(22, -12, 48, 48, yarn.leaf, yarn),
      chain_stitch(82, 12, -48, 48, yarn.leaf, yarn),
      knot(66, -24, 9, yarn),
      knot(6, 24, 9, yarn),
    ])
    :herringbone => Html.join([
      strand("M-10 30L40 -30M50 30L100 -30", yarn.dark),
      strand("M20 -30L70 30M80 -30L130 30", yarn.leaf),
      knot(0, -22, 7, yarn),
      knot(30, 22, 7, yarn),
      knot(60, -22, 7, yarn),
      knot(90, 22, 7, yarn),
    ])
  }
}

fn strand(path: Str, color: Str) -> Html {
  """
    <path d="{path}" stroke="{color}" stroke-width="9"/><path d="{path}" stroke="#fff" stroke-width="3" stroke-dasharray="6 9" opacity="0.5"/>
    """
}

// One loop of thread, for a leaf or a petal.
fn chain_stitch(x: Int, y: Int, angle: Int, length: Int, color: Str, yarn: Yarn) -> Html {
  """
    <path transform="translate({x} {y}) rotate({angle})" d="M0 0C{length} -22 {length} -4 {length} 0S{length} 22 0 0Z" fill="{yarn.pale}" stroke="{color}" stroke-width="6"/>
    """
}

fn knot(x: Int, y: Int, radius: Int, yarn: Yarn) -> Html {
  """
    <circle cx="{x}" cy="{y}" r="{radius}" fill="{yarn.accent}" stroke="{yarn.ink}" stroke-width="2"/>
    """
}

// Works a cross-stitch for each x in `rows`.
fn crosses(rows: [Str], left: Int, top: Int, size: Int, color: Str) -> Html {
  arm = size - 4
  var path = ""
  for row, line in rows {
    for column, byte in line.bytes {
      if byte != 'x' { continue }
      path += "M{left + column * size + 2} {top + row * size + 2}l{arm} {arm}m0 -{arm}l-{arm} {arm}"
    }
  }

  "<path d=\"{path}\" stroke=\"{color}\" stroke-width=\"4.5\" stroke-linecap=\"round\"/>"
}

const title_chart: Str = embed "title.txt"

// Draws "Letters the Moths Ate" in cross-stitch.
pub fn title(middle: Int, top: Int, yarn: Yarn) -> Html {
  size = 13
  rows = title_chart.lines()
  columns = rows.map(row => row.size).max() else panic("the title has rows")
  crosses(rows, middle - columns * size / 2, top, size, yarn.dark)
}

// A moth with its head up, about 200 across at a size of 100.
pub fn moth(x: Int, y: Int, angle: Int, size: Int, yarn: Yarn) -> Html {
  half: Html = """
    <path d="M4 2C40 0 74 18 66 46C56 76 16 62 4 20Z" fill="{yarn.ground}"/>
    <path d="M4 -14C30 -52 84 -62 102 -46C108 -14 70 22 4 8Z" fill="{yarn.pale}"/>
    <path d="M90 -42C90 -22 70 -2 48 3M56 42C48 56 30 50 22 36" fill="none" stroke="{yarn.dark}" stroke-dasharray="7 8"/>
    <circle cx="56" cy="-24" r="11" fill="{yarn.accent}"/>
    <path d="M3 -32Q10 -60 32 -70M8 -46l-6 -9M9 -46l11 1M15 -57l-4 -10M16 -57l11 2M24 -65l-2 -9" fill="none" stroke-width="3"/>
    """
  """
    <g transform="translate({x} {y}) rotate({angle}) scale({F64(size) / 100.0})" stroke="{yarn.ink}" stroke-width="4" stroke-linecap="round" stroke-linejoin="round">
    {half}<g transform="scale(-1 1)">{half}</g>
    <ellipse cy="12" rx="11" ry="36" fill="{yarn.dark}"/><circle cy="-26" r="11" fill="{yarn.dark}"/>
    <path d="M-7 4h14M-7 17h14M-5 30h10" stroke="{yarn.pale}" stroke-width="3"/></g>

    """
}

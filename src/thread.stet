// The colors of the yarn, and the small pictures that every sheet reuses. A stitch is drawn in a
// square of 100 units, from its top left corner.
import markup
import ./stitch { Stitch }

// A knit is a pale V and a purl is a dark bar, so that they differ in tone as well as in shape.
pub table Yarn | pale: Str | ground: Str | dark: Str | ink: Str  | accent: Str | leaf: Str {
  cranberry    | "#fdeae4" | "#e3a79f"   | "#9c2740" | "#4f1522" | "#d9a02b"   | "#5d8455"
  indigo       | "#e9f1fb" | "#a3bbdc"   | "#2d4a87" | "#172647" | "#e0813f"   | "#4f8676"
  moss         | "#f3f6df" | "#b5c68f"   | "#3c6134" | "#21341d" | "#d4694f"   | "#7c9a49"
  heather      | "#f6ecf8" | "#c6aad3"   | "#633680" | "#341b45" | "#dba433"   | "#628a62"
  teal         | "#e6f6f1" | "#97c9c0"   | "#16605f" | "#0e3536" | "#e2766a"   | "#6b9455"
  cinnamon     | "#fdf1da" | "#e2b981"   | "#86401c" | "#46220f" | "#3f8c94"   | "#748640"
  charcoal     | "#f1f1f1" | "#bdbdbd"   | "#3a3a3a" | "#111111" | "#8a8a8a"   | "#6a6a6a"
}

pub const stitch_size = 100

pub fn definitions(yarn: Yarn) -> Html {
  petals: List<Html> = List.filled_by(10, at => """
    <ellipse cy="-41" rx="13" ry="19" transform="rotate({36 * at})"/>
    """)
  """
    <defs>
    <g id="leg" stroke-linecap="round">
    <path d="M9 -4C-4 26 12 80 48 102C60 66 50 14 21 -5Q14 -9 9 -4Z" fill="{yarn.pale}" stroke="{yarn.ink}" stroke-width="4"/>
    <path d="M10 32Q20 24 31 22M18 56Q29 47 41 45M30 77Q38 70 46 68" fill="none" stroke="{yarn.ground}" stroke-width="3.5"/>
    </g>
    <g id="knit"><use href="#leg"/><use href="#leg" transform="matrix(-1 0 0 1 100 0)"/></g>
    <g id="purl" stroke-linecap="round">
    <path d="M26 8V92M74 8V92" stroke="{yarn.dark}" stroke-width="22" opacity="0.28"/>
    <path d="M3 56C1 26 26 17 50 17S99 26 97 56C96 86 74 79 50 79S4 86 3 56Z" fill="{yarn.dark}" stroke="{yarn.ink}" stroke-width="4"/>
    <path d="M19 65Q21 44 32 32M42 64Q44 42 55 30M66 66Q68 47 78 35" fill="none" stroke="{yarn.ground}" stroke-width="4" opacity="0.6"/>
    </g>
    <rect id="gap" x="9" y="9" width="82" height="82" rx="20" fill="none" stroke="#888" stroke-width="4" stroke-dasharray="1 10" stroke-linecap="round"/>
    <g id="daisy" transform="translate(50 50)" stroke="{yarn.ink}" stroke-width="3.5">
    <g fill="#fff">{petals}</g><circle r="33" fill="{yarn.center()}"/>
    </g>
    </defs>

    """
}

fn Yarn.center(self) -> Str {
  if self is :charcoal { "#ffffff" } else { "#ffe08a" }
}

pub fn draw_stitch(stitch: Stitch, x: Int, y: Int) -> Html {
  "<use href=\"#{stitch}\" x=\"{x}\" y=\"{y}\"/>\n"
}

pub fn draw_gap(x: Int, y: Int) -> Html { "<use href=\"#gap\" x=\"{x}\" y=\"{y}\"/>\n" }

pub fn draw_daisy(purls: Int, x: Int, y: Int) -> Html {
  """
    <use href="#daisy" x="{x}" y="{y}"/><text x="{x + 50}" y="{y + 71}" font-size="60" font-family="Arial, sans-serif" style="font-size-adjust: none" font-weight="bold" text-anchor="middle" fill="#000">{purls}</text>

    """
}

// A length of yarn along an SVG path, with an outline that makes it look round.
pub fn cord(path: Str, width: Int, color: Str, yarn: Yarn) -> Html {
  """
    <g fill="none" stroke-linecap="round" stroke-linejoin="round"><path d="{path}" stroke="{yarn.ink}" stroke-width="{width + 6}"/><path d="{path}" stroke="{color}" stroke-width="{width}"/></g>

    """
}

// It's dark and slim, with a white edge to part it from the fabric and from any purl beside it.
fn cable_cord(path: Str, yarn: Yarn) -> Html {
  twist = if yarn is :charcoal { yarn.ink } else { yarn.accent }
  """
    <g fill="none"><path d="{path}" stroke="#fff" stroke-width="18"/><path d="{path}" stroke="{yarn.ink}" stroke-width="11"/><path d="{path}" stroke="{twist}" stroke-width="5" stroke-dasharray="7 19"/></g>

    """
}

// Shrinks what's drawn in the square at x and y, so that it's clear of a cable's cord.
pub fn inside_cord(drawn: Html, x: Int, y: Int) -> Html {
  """
    <g transform="translate({x + 50} {y + 52}) scale(0.7) translate({-x - 50} {-y - 50})">{drawn}</g>

    """
}

// The cord that marks a cable, around a row of stitches whose top is at `top`.
pub fn figure_of_eight(left: Int, right: Int, top: Int, yarn: Yarn) -> Html {
  middle = (left + right) / 2
  bottom = top + stitch_size
  strands: List<Html> = [(top, bottom), (bottom, top)].map(((from, to)) => {
    rise = from - top - 50
    path = "M{left} {top + 50}q0 {rise} 45 {rise}H{middle - 42}"
      + "C{middle} {from} {middle} {to} {middle + 42} {to}H{right - 45}q45 0 45 {rise}"
    cable_cord(path, yarn)
  })

  "<g class=\"cable\">{strands}</g>\n"
}

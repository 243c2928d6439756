// An A4 page, measured in tenths of a millimeter, with its border and heading.
import markup
import random
import ./embroidery { Border }
import ./scarf { Grade }
import ./thread { Yarn }
import ./type_size

const width = 2100
const height = 2970

// The part inside the border and below the heading.
pub const left = 195
pub const right = 1905
pub const top = 390
pub const bottom = 2780

// Without this, a browser adds margins and prints the foot of the sheet on a second page.
const print_style: Html =
  `<style>@page { margin: 0 } @media print { :root { width: 100vw; height: 100vh } }</style>`

// A browser that has none of our fonts picks its own, which may be a quarter wider. This scales any
// font until its small letters are as high as those of Times, which brings it near their width too.
const font_style: Html = `<style>text { font-size-adjust: 0.46 }</style>`

// What a scarf's sheets have in common, so that they can be told to belong together.
pub data Edition { seed: Size, grade: Grade, yarn: Yarn, border: Border, dedication: Text? = none }

// The seed picks the border, and the yarn unless one is given.
pub fn edition_for(seed: Size, grade: Grade, yarn: Yarn?) -> Edition {
  var rng = random.new(seed)
  colors = Yarn.all.filter(each_yarn => each_yarn != :charcoal)
  border = Border.all[rng.below(Border.all.size)]
  Edition { seed, grade, border, yarn: yarn else colors[rng.below(colors.size)] }
}

pub fn sheet(edition: Edition, remark: Str, parts: [Html]) -> Text {
  yarn = edition.yarn
  subtitle = "Scarf no. {edition.seed}  ·  {edition.grade.title}  ·  {remark}"
  body = if edition.dedication is some(line) {
    dedicated(line, parts, yarn)
  } else {
    Html.join(parts)
  }

  svg: Html = """
    <svg xmlns="http://www.w3.org/2000/svg" width="210mm" height="297mm" viewBox="0 0 {width} {height}" font-family="Georgia, 'Liberation Serif', 'Times New Roman', serif" fill="{yarn.ink}">
    <title>Letters the Moths Ate: {subtitle}</title>
    {print_style}{font_style}
    {thread.definitions(yarn)}<rect width="{width}" height="{height}" fill="#fff"/>
    {embroidery.border(edition.border, yarn, width, height, 115)}{embroidery.title(width / 2, 205, yarn)}
    {embroidery.moth(292, 275, 24, 85, yarn)}{embroidery.moth(1815, 262, -32, 70, yarn)}
    <text x="{width / 2}" y="352" font-size="34" font-style="italic" text-anchor="middle">{subtitle}</text>
    {body}</svg>

    """
  svg.xml()
}

// Sets a dedication below the subtitle. A sheet may be full, so its parts make room by shrinking a
// little toward the foot of the page, which frees the band from 364 to 460.
fn dedicated(line: Str, parts: [Html], yarn: Yarn) -> Html {
  size = type_size.to_fit(line, room_across: right - left, room_below: 34)

  // The widths are those of unscaled fonts. The line runs the way that its first letter does.
  """
    <text id="dedication" x="{width / 2}" y="424" font-size="{size}" font-style="italic" text-anchor="middle" fill="{yarn.dark}" style="font-size-adjust: none; unicode-bidi: plaintext">{line}</text>
    <g transform="translate({width / 2} {bottom}) scale(0.97) translate({-width / 2} {-bottom})">
    {parts}</g>

    """
}

pub fn heading(words: Str, x: Int, y: Int, yarn: Yarn) -> Html {
  """
    <text x="{x}" y="{y}" font-size="38" font-weight="bold" font-style="italic" fill="{yarn.dark}">{words}</text>

    """
}

// Sets paragraphs in a column. `y` is the first line's baseline.
pub fn prose(paragraphs: [Text], x: Int, y: Int, column_width: Int, font_size: Int) -> Html {
  var lines = List<Html>(), baseline = y
  for paragraph in paragraphs {
    for line in wrap(paragraph, characters_across(column_width, font_size)) {
      lines.push("<text x=\"{x}\" y=\"{baseline}\">{line}</text>\n")
      baseline += line_height(font_size)
    }

    baseline += font_size / 2
  }

  "<g font-size=\"{font_size}\">\n{lines}</g>\n"
}

// How much of a column one paragraph of prose takes.
pub fn height_of(paragraph: Str, column_width: Int, font_size: Int) -> Int {
  wrap(paragraph, characters_across(column_width, font_size)).size * line_height(font_size)
}

fn line_height(font_size: Int) -> Int { font_size * 6 / 5 }

// SVG can't wrap text or fit it to a space, so the two functions below go by the average letter of
// a wide font, after font_style. This is its width, as a percentage of the type's size.
const letter_width_percent = 47

fn characters_across(column_width: Int, font_size: Int) -> Int {
  column_width * 100 / (font_size * letter_width_percent)
}

// The largest type in which a line of this many characters fits a column.
pub fn font_size_to_fit(column_width: Int, characters: Int) -> Int {
  column_width * 100 / (characters * letter_width_percent)
}

fn wrap(paragraph: Str, max_characters: Int) -> List<Text> {
  var lines = List<Text>()
  for word in paragraph.words() {
    if lines.last() is some(line) and line.char_count() + 1 + word.char_count() <= max_characters {
      lines[lines.size - 1] += " {word}"
    } else {
      lines.push(word)
    }
  }

  lines
}

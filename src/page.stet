// An A4 page, measured in tenths of a millimeter, with its border and heading.
import markup
import ./embroidery { Border }
import ./scarf { Grade }
import ./thread { Yarn }

const width = 2100
const height = 2970

// The part inside the border and below the heading.
pub const left = 195
pub const right = 1905
pub const top = 390
pub const bottom = 2780

// What a puzzle and its answer have in common, so that they can be told to be a pair.
pub data Edition { seed: Size, grade: Grade, yarn: Yarn, border: Border }

pub fn sheet(edition: Edition, remark: Str, parts: [Html]) -> Text {
  yarn = edition.yarn
  subtitle = "Scarf no. {edition.seed}  ·  {edition.grade.title}  ·  {remark}"
  svg: Html = """
    <svg xmlns="http://www.w3.org/2000/svg" width="210mm" height="297mm" viewBox="0 0 {width} {height}" font-family="Georgia, 'Liberation Serif', 'Times New Roman', serif" fill="{yarn.ink}">
    <title>Letters the Moths Ate: {subtitle}</title>
    {thread.definitions(yarn)}<rect width="{width}" height="{height}" fill="#fff"/>
    {embroidery.border(edition.border, yarn, width, height, 115)}{embroidery.title(width / 2, 205, yarn)}
    {embroidery.moth(292, 275, 24, 85, yarn)}{embroidery.moth(1815, 262, -32, 70, yarn)}
    <text x="{width / 2}" y="352" font-size="34" font-style="italic" text-anchor="middle">{subtitle}</text>
    {parts}</svg>

    """
  svg.xml()
}

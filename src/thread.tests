import ./reader { between, chart_on, scarf_on }
import ./samples { Sample }

// How bright a color is once it's printed in gray, as the web's accessibility rules measure it.
fn luminance(color: Str) -> F64 {
  [(1, 0.2126), (3, 0.7152), (5, 0.0722)].sum(((at, weight)) => {
    level = color[at..at + 2].parse_digits(16) else panic("a color is written as #rrggbb")
    weight * ((F64(level) / 255.0 + 0.055) / 1.055).pow(2.4)
  })
}

fn contrast(light: Str, dark: Str) -> F64 { (luminance(light) + 0.05) / (luminance(dark) + 0.05) }

test "in black and white, a purl stands out from a knit and from the fabric" {
  yarn = each(Yarn.all)
  expect contrast(yarn.pale, yarn.dark) >= 6.0
  expect contrast(yarn.ground, yarn.dark) >= 3.0
}

// Returns the color that fills the first filled shape in a part of a sheet.
fn first_fill(part: Str) -> Text { "#{between(part, " fill=\"#", "\"")}" }

test "each sheet draws its purls much darker than its knits and what's behind them" {
  var sample = Sample.of_text("hello", :easy, 1)
  sample.edition.yarn = each(Yarn.all)

  // A knit is two legs.
  puzzle = sample.puzzle_sheet()
  expect between(puzzle, "<g id=\"knit\"", "</g>").count("<use href=\"#leg\"") == 2
  purl = first_fill(between(puzzle, "<g id=\"purl\"", "</g>"))
  expect contrast(first_fill(between(puzzle, "<g id=\"leg\"", "</g>")), purl) >= 6.0
  expect contrast(first_fill(scarf_on(puzzle)), purl) >= 3.0

  // In the chart a knit is an empty square, which may be shaded.
  answer = sample.answer_sheet()
  expect between(answer, "<rect id=\"knit-square\"", ">").contains(" fill=\"none\"")
  dot = first_fill(between(answer, "<g id=\"purl-square\"", "</g>"))
  expect contrast(first_fill(chart_on(answer)), dot) >= 6.0
}

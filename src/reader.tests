// Reads a sheet as a person would, by where things are drawn. It calls none of the code that draws.
import ./knitting { Cable, Layout }
import ./puzzle { Mark, Puzzle }

// Returns the text between the first `start` and the `end` that follows it.
pub fn between(text: Str, start: Str, end: Str) -> Str {
  rest = text.cut_text(start).1 else panic("there's no {start}")
  rest.cut_text(end).0
}

fn attribute(tag: Str, name: Str) -> Int {
  between(tag, " {name}=\"", "\"").to_int() else panic("{name} isn't a number")
}

const number_parts = ascii_set("-0123456789")

// Returns the whole numbers in a path or a sentence.
pub fn numbers_in(text: Str) -> List<Int> {
  text.bytes.split_where(byte => not number_parts.has(byte)).filter_map(run => run.to_int())
}

// One line of text, with a point on its baseline.
pub data Label { x: Int, y: Int, words: Text }

pub fn labels_in(picture: Str) -> List<Label> {
  picture.split_text("<text").list()[1..].map(tag => Label {
    x: attribute(tag, "x"),
    y: attribute(tag, "y"),
    words: between(tag, ">", "<").replace("&#39;", "'"),
  })
}

// A paragraph begins wherever a line is well below the one before.
pub fn paragraphs_under(sheet: Str, heading: Str) -> List<Text> {
  column = between(sheet, ">{heading}</text>", "</g>")
  font_size = attribute(column, "font-size")
  var paragraphs = List<Text>(), previous_y = 0
  for line in labels_in(column) {
    if line.y - previous_y > font_size * 3 / 2 {
      paragraphs.push(line.words)
    } else {
      paragraphs[paragraphs.size - 1] += " {line.words}"
    }

    previous_y = line.y
  }

  paragraphs
}

// Squares of 100 units: the left of each column, the top of each row from the bottom up, and what
// each square shows, from the bottom left.
pub data Grid { lefts: List<Int>, tops: List<Int>, marks: List<Mark> }

pub fn grid_in(picture: Str) -> Grid {
  labels = labels_in(picture)
  var drawn = Map<(Int, Int), Mark>()
  for tag in picture.split_text("<use href=\"#") {
    name = tag.cut('"').0
    if name is not "knit" | "purl" | "knit-square" | "purl-square" | "gap" | "daisy" { continue }
    corner = (attribute(tag, "x"), attribute(tag, "y"))
    if drawn.has(corner) { panic("two marks share a square") }
    drawn[corner] = match name {
      "knit" | "knit-square" => :whole(:knit)
      "purl" | "purl-square" => :whole(:purl)
      "gap" => :eaten
      else => :daisy(number_in_square(labels, corner.0, corner.1))
    }
  }

  lefts = Set.of(drawn.keys().map(corner => corner.0)).keys().sorted()
  tops = Set.of(drawn.keys().map(corner => corner.1)).keys().sorted().reversed()
  var marks = List<Mark>()
  for top in tops {
    for left in lefts {
      marks.push(drawn.get((left, top)) else panic("a square has no mark"))
    }
  }

  Grid { lefts, tops, marks }
}

fn number_in_square(labels: [Label], left: Int, top: Int) -> Int {
  [label] = labels.filter(it => left < it.x < left + 100 and top < it.y < top + 100)
    else panic("a daisy has one count")
  label.words.to_int() else panic("a daisy's count is a number")
}

pub fn marks_in(picture: Str) -> List<Mark> { grid_in(picture).marks }

pub fn Grid.row_at(self, y: Int) -> Size {
  @tops.find_where(top => top < y < top + 100) else panic("no row is at {y}")
}

pub type Side = left | right

// Returns the row that a point is beside, and on which side. It's none for a point on the grid.
pub fn Grid.margin_at(self, x: Int, y: Int) -> (Size, Side)? {
  if x < @lefts[0] { return (@row_at(y), :left) }
  if x > @lefts[@lefts.size - 1] + 100 { return (@row_at(y), :right) }
  none
}

// Whether a label is above or below the grid, and not level with a row.
pub fn Grid.is_past_an_end(self, label: Label) -> Bool {
  label.y < @tops[@tops.size - 1] or label.y > @tops[0] + 100
}

// Returns what's written above each column and then below it, from the left.
pub fn column_labels_in(picture: Str) -> List<List<Text>> {
  grid = grid_in(picture)
  labels = labels_in(picture).filter(label => grid.is_past_an_end(label)).sorted_by(it => it.y)
  if labels.any(label => not grid.lefts.has(label.x - 50)) { panic("a label has no column") }
  grid.lefts.map(left => labels.filter(label => label.x == left + 50).map(label => label.words))
}

// Reads the size of a picture's grid, and which squares lie in the two loops of each cord.
pub fn layout_in(picture: Str) -> Layout {
  grid = grid_in(picture)
  width = grid.lefts.size
  var cables = List<Cable>()
  for cord in picture.split_text("<g class=\"cable\">").list()[1..] {
    // A strand runs along one loop, crosses over, runs along the other and curls to its end.
    [left, y, _, _, _, _, before, _, _, _, _, after, _, curl, _, _, reach, _] =
      numbers_in(between(cord, " d=\"", "\"")) else panic("a cord is a figure of eight")
    middle = (before + after) / 2
    first_loop = grid.lefts.count(x => left < x + 50 < middle)
    second_loop = grid.lefts.count(x => middle < x + 50 < curl + reach)
    if first_loop != second_loop { panic("a cable's loops differ in size") }
    first_cell = grid.row_at(y) * width + grid.lefts.count(x => x + 50 < left)
    cables.push(Cable { first_cell, group_size: first_loop })
  }

  Layout { width, rows: grid.tops.size, cables }
}

pub fn scarf_on(puzzle_sheet: Str) -> Str { between(puzzle_sheet, "<svg id=\"scarf\"", "</svg>") }

// Returns all that a puzzle sheet tells a solver about its scarf.
pub fn puzzle_on(sheet: Str) -> Puzzle {
  picture = scarf_on(sheet)
  rules = paragraphs_under(sheet, "How to mend it").join(" ")
  lengths = numbers_in(between(rules, "The repeat is ", " letters long"))
  Puzzle {
    layout: layout_in(picture),
    marks: marks_in(picture),
    shortest: lengths[0],
    longest: lengths[lengths.size - 1],
  }
}

pub fn chart_on(answer_sheet: Str) -> Str {
  between(answer_sheet, "<g id=\"chart\"", "<g font-size=")
}

pub fn message_on(answer_sheet: Str) -> Text {
  labels_in(between(answer_sheet, "the answer</text>", "<g id=\"chart\""))[0].words
}

// One hint's lines, and how far down the page the rule below them is.
pub data Strip { lines: List<Label>, foot: Int }

pub fn hints_on(hint_sheet: Str) -> List<Strip> {
  hint_sheet.split_text("<g class=\"hint\">").list()[1..].map(strip => Strip {
    lines: labels_in(strip),
    foot: numbers_in(between(strip, " d=\"", "\""))[1],
  })
}

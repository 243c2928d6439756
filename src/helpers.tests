import ./knitting { Layout }
import ./puzzle { LetterCount, Mark, Puzzle }
import ./stitch { Stitch }

// Reads stitches as tests write them, such as "kkpkp".
pub fn pattern(letters: Str) -> List<Stitch> {
  require letters.bytes.all(letter => letter is 'k' | 'p')

  letters.bytes.map(letter => if letter == 'k' { Stitch.knit } else { Stitch.purl })
}

// Reads a puzzle whose rows are given from the top, as they're printed. A dot is an eaten stitch,
// and a digit is a daisy.
pub fn sketch(rows: [Str], shortest: LetterCount, longest: LetterCount) -> Puzzle {
  var marks = List<Mark>()
  for _, row in reverse rows {
    for character in row.bytes {
      marks.push(match character {
        'k' => :whole(:knit)
        'p' => :whole(:purl)
        '.' => :eaten
        else => :daisy(character.to_digit(10) else panic("a sketch has only k, p, . and digits"))
      })
    }
  }

  Puzzle { layout: Layout { width: rows[0].size, rows: rows.size }, marks, shortest, longest }
}

// Returns the text between the first `start` and the `end` that follows it.
pub fn between(text: Str, start: Str, end: Str) -> Str {
  rest = text.cut_text(start).1 else panic("there's no {start}")
  rest.cut_text(end).0
}

// Reads the marks that a picture shows, by where they're drawn, from the bottom left.
pub fn marks_in(picture: Str) -> List<Mark> {
  var drawn = List<(Int, Int, Mark)>()
  for tag in picture.split_text("<use href=\"#") {
    mark: Mark = match tag.cut('"').0 {
      "knit" | "knit-square" => :whole(:knit)
      "purl" | "purl-square" => :whole(:purl)
      "gap" => :eaten
      "daisy" => :daisy(between(tag, "#000\">", "<").to_int() else panic("a daisy has a count"))
      else => continue
    }

    drawn.push((-attribute(tag, "y"), attribute(tag, "x"), mark))
  }

  drawn.sorted_by(each_mark => (each_mark.0, each_mark.1)).map(each_mark => each_mark.2)
}

fn attribute(tag: Str, name: Str) -> Int {
  between(tag, " {name}=\"", "\"").to_int() else panic("{name} isn't a number")
}

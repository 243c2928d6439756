import ./knitting { Layout }
import ./puzzle { LetterCount, Mark, Puzzle }
import ./stitch { Stitch }

// Reads stitches as tests write them, such as "kkpkp".
pub fn pattern(letters: Str) -> List<Stitch> {
  require letters.bytes.all(letter => letter is 'k' | 'p')

  letters.bytes.map(letter => if letter == 'k' { Stitch.knit } else { Stitch.purl })
}

// Reads a puzzle whose rows are given from the top, as they're printed. A dot is an eaten stitch,
// and a digit is a daisy.
pub fn sketch(rows: [Str], shortest: LetterCount, longest: LetterCount) -> Puzzle {
  var marks = List<Mark>()
  for _, row in reverse rows {
    for character in row.bytes {
      marks.push(match character {
        'k' => :whole(:knit)
        'p' => :whole(:purl)
        '.' => :eaten
        else => :daisy(character.to_digit(10) else panic("a sketch has only k, p, . and digits"))
      })
    }
  }

  Puzzle { layout: Layout { width: rows[0].size, rows: rows.size }, marks, shortest, longest }
}

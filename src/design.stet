// Designs a scarf for a message. This only proposes puzzles, and Scarf.checked decides.
import random { Rng }
import ./knitting { Layout }
import ./moths { Fabric }
import ./puzzle { Puzzle }
import ./sampler { Message, stitches_of }
import ./scarf { Grade, Scarf }

pub type NoScarfFound {}

const max_attempts = 5000

pub fn design(message: Message, grade: Grade, edit rng: Rng) -> Scarf {
  claim if succeeds { result.message == message and result.grade == grade }

  for _ in 0..max_attempts {
    puzzle = propose(message, edit rng) else continue
    if Scarf.checked(puzzle, message, grade) is some(scarf) { return scarf }
  }

  fail NoScarfFound {}
}

// Each size holds about three repeats, or more. A row holds a whole number of letters.
table layout_for(letters: Int) -> Layout {
  0..=14  => Layout { width: 10, rows: 22 }
  15..=22 => Layout { width: 15, rows: 24 }
  23..=32 => Layout { width: 15, rows: 30 }
  else    => Layout { width: 20, rows: 30 }
}

fn propose(message: Message, edit rng: Rng) -> Puzzle? {
  var fabric = Fabric(layout_for(message.size), stitches_of(message))
  fabric.eat_holes(30, edit rng)
  Puzzle {
    layout: fabric.layout,
    marks: fabric.marks,
    shortest: message.size,
    longest: message.size,
  }
}

// Whether the holes have cut a scarf in two. A daisy holds it together as a stitch does.
import ./knitting { Layout, share_a_side }
import ./puzzle { Mark }

pub spec fn remains(marks: [Mark], cell: Int) -> Bool {
  0 <= cell < marks.size and marks[cell] is not :eaten
}

// Whether these cells could be lifted away from the rest without tearing anything.
pub spec fn comes_away(layout: Layout, marks: [Mark], piece: Set<Int>) -> Bool {
  every a in 0..marks.size {
    every b in 0..marks.size {
      if remains(marks, a) and remains(marks, b) and share_a_side(layout, a, b) {
        piece.has(a) == piece.has(b)
      }
    }
  }
}

// Whether a piece that comes away is always the whole scarf, or none of it.
pub spec fn holds_together(layout: Layout, marks: [Mark]) -> Bool {
  every piece: Set<Int> {
    if comes_away(layout, marks, piece) {
      every a in 0..marks.size {
        every b in 0..marks.size {
          if remains(marks, a) and remains(marks, b) { piece.has(a) == piece.has(b) }
        }
      }
    }
  }
}

// Whether the scarf would hold together if someone picked it up.
pub fn is_in_one_piece(layout: Layout, marks: [Mark]) -> Bool {
  claim if result { holds_together(layout, marks) }

  start = marks.find_where(mark => mark is not :eaten) else return false
  var is_reached = List.filled(marks.size, false), waiting: List<Size> = [start]
  is_reached[start] = true
  while waiting.pop() is some(cell) {
    invariant every next in waiting { remains(marks, next) and is_reached[next] }
    invariant is_attached(layout, marks, is_reached, start)

    for other in layout.beside(cell) {
      if is_reached[other] or marks[other] is :eaten { continue }
      is_reached[other] = true
      waiting.push(other)
    }
  }

  every cell, mark in marks { is_reached[cell] or mark is :eaten }
}

// Whether each cell that's been reached would go wherever `start` goes.
spec fn is_attached(layout: Layout, marks: [Mark], is_reached: [Bool], start: Size) -> Bool {
  every piece: Set<Int> {
    if comes_away(layout, marks, piece) {
      every cell, reached in is_reached {
        if reached { piece.has(cell) == piece.has(start) }
      }
    }
  }
}

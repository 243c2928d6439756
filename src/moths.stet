// A scarf while the moths are at it.
import random { Rng }
import ./knitting { Layout }
import ./puzzle { Mark }
import ./stitch { Stitch }

pub type Fabric {
  pub readonly layout: Layout,
  pub readonly marks: List<Mark>,
  slots: List<Size>,     // for each cell, which stitch of the repeat it holds
  survivors: List<Int>,  // for each slot, how many of its cells can still be seen
}

pub fn Fabric.new(take layout: Layout, repeat: [Stitch]) -> Fabric {
  slots = List.filled_by(layout.size(), cell => layout.slot_of(cell, repeat.size))
  var survivors = List.filled(repeat.size, 0)
  for slot in slots { survivors[slot] += 1 }
  marks = layout.knit(repeat).map(stitch => Mark.whole(stitch))
  Fabric { layout, marks, slots, survivors }
}

fn Fabric.set(edit self, cell: Size, mark: Mark) {
  @survivors[@slots[cell]] += Int(mark is :whole(_)) - Int(@marks[cell] is :whole(_))
  @marks[cell] = mark
}

// Whether this stitch survives, and has a copy that survives too.
fn Fabric.is_spare(self, cell: Size) -> Bool {
  @marks[cell] is :whole(_) and @survivors[@slots[cell]] > 1
}

fn Fabric.eaten_count(self) -> Size { @marks.count(mark => mark is :eaten) }

// Whether the scarf would hold together if someone picked it up.
pub fn Fabric.is_in_one_piece(self) -> Bool {
  start = @marks.find_where(mark => mark is not :eaten) else return false
  var is_reached = List.filled(@marks.size, false), waiting: List<Size> = [start]
  is_reached[start] = true
  while waiting.pop() is some(cell) {
    for other in @layout.beside(cell) {
      if is_reached[other] or @marks[other] is :eaten { continue }
      is_reached[other] = true
      waiting.push(other)
    }
  }

  is_reached.count(reached => reached) + @eaten_count() == @marks.size
}

// Eats a stitch, unless it's the last copy or it holds part of the scarf on.
fn Fabric.nibble(edit self, cell: Size) {
  if not @is_spare(cell) { return }
  before = @marks[cell]
  @set(cell, :eaten)
  if not @is_in_one_piece() { @set(cell, before) }
}

// The square of the distance between two cells, in stitches.
fn Fabric.spacing(self, a: Size, b: Size) -> Int {
  (@layout.row_of(a) - @layout.row_of(b)).pow(2)
    + (@layout.column_of(a) - @layout.column_of(b)).pow(2)
}

// Eats a roundish hole, from the middle outward.
fn Fabric.bite(edit self, center: Size, size: Size, edit rng: Rng) {
  var nearby = List<(Int, Size)>()
  for cell in 0..@marks.size {
    spacing = @spacing(cell, center)
    if spacing <= size { nearby.push((2 * spacing + rng.below(4), cell)) }
  }

  for (_, cell) in nearby.sorted().first_items(size) {
    if cell == center or @layout.beside(cell).any(other => @marks[other] is :eaten) {
      @nibble(cell)
    }
  }
}

// Picks a few cells, and returns the farthest from any hole, so that the holes are spread out.
fn Fabric.fresh_spot(self, edit rng: Rng) -> Size {
  holes = List.filled_by(@marks.size, cell => cell).filter(cell => @marks[cell] is :eaten)
  spots: List<Size> = List.filled_by(12, _ => rng.below(@marks.size))
  spots.max_by(spot => holes.map(hole => @spacing(spot, hole)).min() else 0)
    else panic("there are spots to choose from")
}

// Eats holes until about this much of the scarf is gone. No stitch loses its last copy.
pub fn Fabric.eat_holes(edit self, percent: Int, edit rng: Rng) {
  // The moths give up in the end, since a scarf may have too few stitches to spare.
  for _ in 0..@marks.size / 10 {
    if @eaten_count() * 100 >= @marks.size * percent { return }
    @bite(@fresh_spot(edit rng), rng.between(6, 18), edit rng)
  }
}

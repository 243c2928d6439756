// A scarf while the moths are at it.
import random { Rng }
import ./holes { is_in_one_piece }
import ./knitting { Layout }
import ./puzzle { Mark }
import ./stitch { Stitch }

pub type Fabric {
  pub readonly layout: Layout,
  pub readonly marks: List<Mark>,
  face: List<Stitch>,    // what showed in each cell before the moths came
  slots: List<Size>,     // for each cell, which stitch of the repeat it holds
  survivors: List<Int>,  // for each slot, how many of its cells can still be seen
}

pub fn Fabric.new(take layout: Layout, repeat: [Stitch]) -> Fabric {
  slots = List.filled_by(layout.size(), cell => layout.slot_of(cell, repeat.size))
  var survivors = List.filled(repeat.size, 0)
  for slot in slots { survivors[slot] += 1 }
  face = layout.knit(repeat)
  Fabric { layout, marks: face.map(stitch => Mark.whole(stitch)), face, slots, survivors }
}

pub fn Fabric.cells(self) -> List<Size> { List.filled_by(@marks.size, cell => cell) }

// Returns the cells that hold the same stitch of the repeat, including this one.
fn Fabric.copies_of(self, cell: Size) -> List<Size> {
  @cells().filter(other => @slots[other] == @slots[cell])
}

fn Fabric.set(edit self, cell: Size, mark: Mark) {
  @survivors[@slots[cell]] += Int(mark is :whole(_)) - Int(@marks[cell] is :whole(_))
  @marks[cell] = mark
}

// Whether this stitch survives, and has a copy that survives too.
fn Fabric.is_spare(self, cell: Size) -> Bool {
  @marks[cell] is :whole(_) and @survivors[@slots[cell]] > 1
}

fn Fabric.eaten_count(self) -> Size { @marks.count(mark => mark is :eaten) }

pub fn Fabric.is_in_one_piece(self) -> Bool { is_in_one_piece(@layout, @marks) }

fn Fabric.is_loose_daisy(self, cell: Size) -> Bool {
  @marks[cell] is :daisy(_) and @layout.around(cell).count(other => @marks[other] is :whole(_)) <= 4
}

// Eats a stitch, unless it's the last copy, or it holds a daisy or a part of the scarf on.
fn Fabric.nibble(edit self, cell: Size) {
  // The scarf keeps its shape better if its edges and cables are mostly left alone.
  if @layout.is_on_edge(cell) or @layout.is_in_cable(cell) { return }
  if not @is_spare(cell) or @layout.around(cell).any(other => @is_loose_daisy(other)) { return }
  before = @marks[cell]
  @set(cell, :eaten)
  if not @is_in_one_piece() { @set(cell, before) }
}

// The square of the distance between two cells, in stitches.
fn Fabric.spacing(self, a: Size, b: Size) -> Int {
  (@layout.row_of(a) - @layout.row_of(b)).pow(2)
    + (@layout.column_of(a) - @layout.column_of(b)).pow(2)
}

// Eats a roundish hole, from the middle outward.
fn Fabric.bite(edit self, center: Size, size: Size, edit rng: Rng) {
  var nearby = List<(Int, Size)>()
  for cell in 0..@marks.size {
    spacing = @spacing(cell, center)
    if spacing <= size { nearby.push((2 * spacing + rng.below(4), cell)) }
  }

  for (_, cell) in nearby.sorted().first_items(size) {
    if cell == center or @layout.beside(cell).any(other => @marks[other] is :eaten) {
      @nibble(cell)
    }
  }
}

// Picks a few cells, and returns the farthest from any hole, so that the holes are spread out.
fn Fabric.fresh_spot(self, edit rng: Rng) -> Size {
  holes = @cells().filter(cell => @marks[cell] is :eaten)
  spots = rng.sample(
    @cells().filter(cell => not @layout.is_on_edge(cell) and not @layout.is_in_cable(cell)),
    8,
  )
  spots.max_by(spot => holes.map(hole => @spacing(spot, hole)).min() else 0)
    else panic("there are spots to choose from")
}

// Eats holes until about this much of the scarf is gone. No stitch loses its last copy.
pub fn Fabric.eat_holes(edit self, percent: Int, edit rng: Rng) {
  // The moths give up in the end, since a scarf may have too few stitches to spare.
  for _ in 0..@marks.size / 10 {
    if @eaten_count() * 100 >= @marks.size * percent { return }
    @bite(@fresh_spot(edit rng), rng.between(6, 18), edit rng)
  }
}

// Eats every copy of a few neighboring stitches, so that only daisies can give them back.
pub fn Fabric.lose_patch(edit self, size: Size, edit rng: Rng) {
  var cell = @fresh_spot(edit rng)
  for _ in 0..size {
    for other in @copies_of(cell) { @set(other, :eaten) }
    cell = rng.choice(@layout.beside(cell).filter(other => @marks[other] is :whole(_))) else return
  }
}

// Eats every other copy of a stitch in a cable, so that the solver has to uncross it.
pub fn Fabric.strand_in_cable(edit self, edit rng: Rng) {
  in_cables = @cells().filter(cell => @layout.is_in_cable(cell) and @marks[cell] is :whole(_))
  kept = rng.choice(in_cables) else return
  for cell in @copies_of(kept) {
    if cell != kept { @set(cell, :eaten) }
  }
}

// Whether a daisy here would be clear to read, and would say something about a lost stitch.
pub fn Fabric.suits_daisy(self, cell: Size) -> Bool {
  neighbors = @layout.around(cell)
  lost = neighbors.map(other => @slots[other]).filter(slot => @survivors[slot] == 0)
  @is_spare(cell)
    and not @layout.is_in_cable(cell)
    and not @layout.is_on_edge(cell)
    and neighbors.all(other => @marks[other] is not :daisy(_))
    and not lost.is_empty()
    // Two copies of one lost stitch beside a daisy would call for a deduction that no grade has.
    and Set.of(lost).size == lost.size
}

// Whether the lost stitches around this daisy all show the same, so that its count settles them.
pub fn Fabric.is_giveaway(self, cell: Size) -> Bool {
  lost = @layout.around(cell).filter(other => @survivors[@slots[other]] == 0)
  lost.all(other => @face[other] == @face[lost[0]])
}

pub fn Fabric.sew_daisy(edit self, cell: Size) {
  @set(cell, :daisy(@layout.around(cell).count(other => @face[other] == :purl)))
}

pub fn Fabric.unpick_daisy(edit self, cell: Size) { @set(cell, :whole(@face[cell])) }

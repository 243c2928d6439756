// How a strand of stitches becomes a flat scarf.
//
// A *cell* is a place on the scarf's face, numbered from the bottom left, a row at a time. As in
// any knitting chart, the yarn starts at the bottom right and turns at the end of each row. A
// stitch is *worked* by the knitter, and *shows* as itself or its opposite on the face.
import ./stitch { Stitch, opposite }

// Two neighboring groups of stitches in a row, which swap places once they've been worked.
pub data Cable { first_cell: Size, group_size: Size }

pub fn Cable.size(self) -> Int { 2 * @group_size }

pub fn Cable.covers(self, cell: Size) -> Bool { @first_cell <= cell < @first_cell + @size() }

pub type Length = Int where 1 <= it <= 1000

pub data Layout { width: Length, rows: Length, cables: List<Cable> = [] }

pub fn Layout.size(self) -> Size { @width * @rows }

pub fn Layout.row_of(self, cell: Size) -> Size { cell / @width }

pub fn Layout.column_of(self, cell: Size) -> Size { cell % @width }

// Whether the knitter works this row from the back. Rows count from 0.
pub fn is_turned(row: Size) -> Bool { row % 2 == 1 }

pub fn Layout.is_in_cable(self, cell: Size) -> Bool { @cables.any(cable => cable.covers(cell)) }

// Returns the cell where this one's stitch lay before any cable moved it.
fn Layout.uncrossed(self, cell: Size) -> Size {
  cable = @cables.first_where(each_cable => each_cable.covers(cell)) else return cell
  if cell < cable.first_cell + cable.group_size {
    cell + cable.group_size
  } else {
    cell - cable.group_size
  }
}

// Returns how many stitches were worked before the one in this cell.
pub fn Layout.yarn_position(self, cell: Size) -> Size {
  worked_at = @uncrossed(cell)
  row = @row_of(worked_at)
  column = @column_of(worked_at)
  row * @width + if is_turned(row) { column } else { @width - 1 - column }
}

// Returns the cells in the order that their stitches were worked.
pub fn Layout.along_the_yarn(self) -> List<Size> {
  claim every cell in result { cell < @size() }
  claim every cell in 0..@size() { result.has(cell) }

  cells: List<Size> = List.filled_by(@size(), cell => cell)
  cells.sorted_by(cell => @yarn_position(cell))
}

// Without cables, the yarn starts at the bottom right, and each stitch lies against the one before.
pub proof fn the_yarn_is_unbroken(layout: Layout, a: Size, b: Size) {
  require layout.cables.size == 0 and a < layout.size() and b < layout.size()
  claim layout.yarn_position(layout.width - 1) == 0
  claim layout.yarn_position(a) / layout.width == a / layout.width
  claim if layout.yarn_position(a) == layout.yarn_position(b) { a == b }
  claim if layout.yarn_position(a) + 1 == layout.yarn_position(b) { share_a_side(layout, a, b) }
}

// Converts a worked stitch to what shows in this cell, or the other way around.
pub fn Layout.facing(self, cell: Size, stitch: Stitch) -> Stitch {
  if is_turned(@row_of(cell)) { opposite(stitch) } else { stitch }
}

// Returns which stitch of a repeat lands in this cell.
pub fn Layout.slot_of(self, cell: Size, repeat_size: Size) -> Size {
  require repeat_size > 0
  claim result < repeat_size

  @yarn_position(cell) % repeat_size
}

// Returns what shows in this cell when `repeat` is worked over and over.
pub fn Layout.shown(self, repeat: [Stitch], cell: Size) -> Stitch {
  require repeat.size > 0

  @facing(cell, repeat[@slot_of(cell, repeat.size)])
}

// Returns what shows in every cell.
pub fn Layout.knit(self, repeat: [Stitch]) -> List<Stitch> {
  require repeat.size > 0

  List.filled_by(@size(), cell => @shown(repeat, cell))
}

// How many rows and how many columns lie from one cell to another.
pub spec fn rows_apart(layout: Layout, a: Int, b: Int) -> Int {
  (a / layout.width - b / layout.width).abs()
}

pub spec fn columns_apart(layout: Layout, a: Int, b: Int) -> Int {
  (a % layout.width - b % layout.width).abs()
}

pub spec fn touch(layout: Layout, a: Int, b: Int) -> Bool {
  a != b and rows_apart(layout, a, b) <= 1 and columns_apart(layout, a, b) <= 1
}

pub spec fn share_a_side(layout: Layout, a: Int, b: Int) -> Bool {
  rows_apart(layout, a, b) + columns_apart(layout, a, b) == 1
}

// Returns the cells that touch this one at a side or a corner.
pub fn Layout.around(self, cell: Size) -> List<Size> {
  claim every other in result { other < @size() and touch(self, cell, other) }
  claim every other in 0..@size() {
    if touch(self, cell, other) { result.has(other) }
  }

  claim every at in 1..result.size { result[at - 1] < result[at] }  // None is counted twice.

  var cells = List<Size>()
  for row in max(@row_of(cell) - 1, 0)..min(@row_of(cell) + 2, @rows) {
    for column in max(@column_of(cell) - 1, 0)..min(@column_of(cell) + 2, @width) {
      invariant every found in cells { found < row * @width + column }
      invariant every near in 0..@size() {
        if touch(self, cell, near)
            and (near / @width < row or near / @width == row and near % @width < column) {
          cells.has(near)
        }
      }

      other = row * @width + column
      if other != cell { cells.push(other) }
    }
  }

  cells
}

pub fn Layout.is_on_edge(self, cell: Size) -> Bool { @around(cell).size < 8 }

pub fn Layout.purls_around(self, repeat: [Stitch], cell: Size) -> Size {
  require repeat.size > 0

  @around(cell).count(other => @shown(repeat, other) == :purl)
}

// Returns the cells that touch this one at a side.
pub fn Layout.beside(self, cell: Size) -> List<Size> {
  claim every other in result { share_a_side(self, cell, other) }

  @around(cell)
    .filter(other => @row_of(other) == @row_of(cell) or @column_of(other) == @column_of(cell))
}

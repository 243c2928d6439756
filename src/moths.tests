import ./helpers { pattern }

fn plain_fabric() -> Fabric { Fabric(Layout { width: 5, rows: 6 }, pattern("kkppkpkpkk")) }

test "a scarf that's only joined at a corner isn't in one piece" {
  var fabric = plain_fabric()
  for cell in [5, 6, 12, 13] { fabric.set(cell, :eaten) }
  expect fabric.is_in_one_piece()
  fabric.set(14, :eaten)
  expect not fabric.is_in_one_piece()
}

test "the hungriest moths leave one piece, with a copy of every stitch" (seed: u32) {
  var fabric = plain_fabric(), rng = random.new(seed)
  fabric.eat_holes(100, edit rng)
  expect fabric.eaten_count() > 0 and fabric.is_in_one_piece()
  for slot in 0..10 {
    expect any cell in 0..30 {
      fabric.slots[cell] == slot and fabric.marks[cell] is :whole(_)
    }
  }
}

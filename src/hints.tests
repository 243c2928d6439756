import ./helpers { sketch }
import ./knitting { Cable }

test "a clash is the first along the yarn, as worked, with the earliest surviving copy" {
  // Rows 2 and 3 agree. Row 4 looks like row 2 but for two stitches, and its left one comes first.
  puzzle = sketch(["pkpkp", "kkkkk", "ppppp", "....."], 1, 1)
  expect first_clash(puzzle, 5) == Clash { earlier: 6, later: 16 }
  expect first_clash(sketch(["ppp.p", "kk3kk"], 1, 1), 5) is none
}

test "a repeat that starts in a cable is named where its first stitch lies once crossed" {
  layout = Layout { width: 10, rows: 3, cables: [Cable { first_cell: 23, group_size: 2 }] }
  expect later_starts(layout, 25) == [26]
}

test "a daisy's own stitch isn't a surviving copy" {
  expect lost_slots(sketch(["p.p..", "k.3.k"], 1, 1), 5) == [1, 3]
  expect lost_slots(sketch(["p.2pp", "kk.kk"], 1, 1), 5) == [2]
}

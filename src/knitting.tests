import ./helpers { pattern }

test "the yarn starts at the right, and runs back on the next row with each stitch reversed" {
  face = Layout { width: 4, rows: 3 }.knit(pattern("pkkkk"))
  expect face == pattern("kkkp") + pattern("pkpp") + pattern("kpkk")
}

test "a cable swaps its two groups, and keeps the order within each" {
  layout = Layout { width: 6, rows: 1, cables: [Cable { first_cell: 1, group_size: 2 }] }
  expect List.filled_by(6, cell => layout.yarn_position(cell)) == [5, 2, 1, 4, 3, 0]
}

test "the yarn is followed through a cable and around a turn" {
  layout = Layout { width: 5, rows: 2, cables: [Cable { first_cell: 0, group_size: 2 }] }
  expect layout.along_the_yarn() == [4, 1, 0, 3, 2, 5, 6, 7, 8, 9]
}

test "the cells around one stop at the scarf's edges" {
  layout = Layout { width: 4, rows: 3 }
  expect layout.around(5) == [0, 1, 2, 4, 6, 8, 9, 10]
  expect layout.around(0) == [1, 4, 5]
  expect layout.around(11) == [6, 7, 10]
}

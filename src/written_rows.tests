import ./helpers { pattern }
import ./knitting { Cable }

test "rows are written as they're worked, with each cable's groups in brackets" {
  cables: List<Cable> = [
    Cable { first_cell: 0, group_size: 2 },
    Cable { first_cell: 5, group_size: 2 },
  ]
  layout = Layout { width: 10, rows: 2, cables }
  expect written_row(layout, pattern("kkkppkp"), 0) == "k1 [k2 / p2] k1 [p1 k1 / k2]"
  expect written_row(layout, pattern("kkkppkp"), 1) == "p2 k1 p1 k3 p2 k1"
}

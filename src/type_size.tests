test "the type is the usual size, until the line is too wide or too deep for its room" {
  expect to_fit("For Zoë", 1710, 34) == 44.0
  expect to_fit("W".repeat(60), 1710, 34) == 27.14
  expect to_fit("g" + "\u{323}".repeat(4), 1710, 34) == 20.6
}

test width_of {
  "a"         => 65
  "a\u{200b}" => 65
  "a\u{3164}" => 65
  "a\u{2800}" => 245
}

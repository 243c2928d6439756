test "every border has a rosette at each corner, and tiles all the way around" {
  drawn = border(each(Border.all), :moss, 2100, 2970, 115).xml()
  expect drawn.count("r=\"11\"") == 4
  expect drawn.count("<use href=\"#tile\"") == 2 * (14 + 22)
}

test "a cross is worked for each x" {
  expect crosses(["x ", " x"], 0, 0, 10, "red")
    .text()
    .contains("d=\"M2 2l6 6m0 -6l-6 6M12 12l6 6m0 -6l-6 6\"")
}

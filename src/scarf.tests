import ./helpers { sketch }
import ./sampler { read_message }

// Each row holds a letter, and the scarf says its five letters twice. The second copy lands on the
// other side of the fabric, so it's backward and reversed.
fn is_accepted(first_rows: [Str], typed: Str) -> Bool {
  rows: List<Str> = ["ppppp", "kkkkk", "ppppp", "kkkkk", "p.ppk", "kkkkk", "ppppp", "kkkkk"]
  Scarf.checked(sketch(rows + first_rows, 5, 5), read_message(typed), :easy) is not none
}

test "only a fair puzzle for the message and the grade is accepted" {
  expect is_accepted([".pp..", "pkkkk"], "a")
  expect not is_accepted([".pp..", "pkkkk"], "b")      // It spells something else.
  expect not is_accepted([".pp..", "pkkkk"], "a a a")  // The length is wrong.
  expect not is_accepted([".pp..", "pkk.k"], "a")      // It has two mendings.
  expect not is_accepted([".p3..", "pkkkk"], "a")      // The daisy is wrong.
  expect is_accepted([".p2..", "pkkkk"], "a")
  expect not is_accepted([".p2..", "pkk.k"], "a")  // It needs the daisy, so it isn't easy.
}

test "a scarf that's cut in two is refused, even if it could be mended" {
  rows: List<Str> = ["ppppp", "kkkkk", "ppppp", "kkkkk", "ppppk", "kkkkk", "ppppp", "kkkkk"]
  for (second_row, is_fair) in [("p....", true), (".....", false)] {
    puzzle = sketch(rows + [second_row, "pkkkk"], 5, 5)
    expect solve(puzzle)?.hardest == :carry
    expect (Scarf.checked(puzzle, read_message("a"), :easy) is not none) == is_fair
  }
}

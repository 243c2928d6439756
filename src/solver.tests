import ./helpers { pattern, sketch }
import ./knitting { Cable }

test "a stitch is carried from a turned row, backward and reversed" {
  expect solve(sketch(["kp...", "kkp.."], 1, 1))
    == Solution { repeat: pattern("pkpkk"), hardest: :carry }
}

test "a stitch that's eaten in every repeat isn't guessed" {
  expect solve(sketch(["k....", "kkp.."], 1, 1)) is none
}

test "a stitch is carried out of a cable" {
  var crossed = sketch([".....", "kkpkp"], 1, 1)
  crossed.layout.cables = [Cable { first_cell: 0, group_size: 2 }]
  expect solve(crossed)?.repeat == pattern("pkkkp")
}

test "a hidden length is found when the others disagree with surviving stitches" {
  expect solve(sketch(["kkk..", "..kkp", "kkkkk", "pk.k."], 1, 3))
    == Solution { repeat: pattern("pkkkpppppp"), hardest: :find_length }
}

test "a length isn't guessed while two of them fit" {
  // This is the scarf above, less the one stitch that rules out three letters.
  expect solve(sketch(["kkk..", "..kkp", "kkkkk", "pk..."], 1, 3)) is none
}

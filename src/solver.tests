import ./helpers { pattern, sketch }
import ./knitting { Cable }

test "a stitch is carried from a turned row, backward and reversed" {
  expect solve(sketch(["kp...", "kkp.."], 1, 1))
    == Solution { repeat: pattern("pkpkk"), hardest: :carry }
}

test "a stitch that's eaten in every repeat isn't guessed" {
  expect solve(sketch(["k....", "kkp.."], 1, 1)) is none
}

test "a stitch is carried out of a cable" {
  var crossed = sketch([".....", "kkpkp"], 1, 1)
  crossed.layout.cables = [Cable { first_cell: 0, group_size: 2 }]
  expect solve(crossed)?.repeat == pattern("pkkkp")
}

test "a hidden length is found when the others disagree with surviving stitches" {
  expect solve(sketch(["kkk..", "..kkp", "kkkkk", "pk.k."], 1, 3))
    == Solution { repeat: pattern("pkkkpppppp"), hardest: :find_length }
}

test "a length isn't guessed while two of them fit" {
  // This is the scarf above, less the one stitch that rules out three letters.
  expect solve(sketch(["kkk..", "..kkp", "kkkkk", "pk..."], 1, 3)) is none
}

// In the scarves below, the top half is a second copy of the bottom half.
test "a daisy gives a stitch that's eaten in every repeat" {
  for (daisy_row, worked) in [("k.2kk", Stitch.purl), ("k.3kk", :knit)] {
    solution = solve(sketch(["k.kkk", "kkpkk", daisy_row, "kkpkk"], 2, 2)) else panic("unsolved")
    expect solution.hardest == :count_daisy
    expect solution.steps == [Step { daisies: [7], found: [Term { slot: 6, stitch: worked }] }]
  }
}

test "a daisy that leaves a choice isn't guessed at" {
  expect solve(sketch(["k.k.k", "kkkkk", "k.1.k", "kkkkk"], 2, 2)) is none
}

test "two daisies give what neither gives alone" {
  // Call the gaps a, b and c. The left daisy has one purl in a and b, and the top one has two in
  // all three, so c is a purl. The right daisy has one in b and c, and the rest follows.
  rows = ["kk2kk", "k...k", "kkkkk", "kkkkk", "kkkkk", "k...k", "k1k1k", "kkkkk"]
  solution = solve(sketch(rows, 4, 4)) else panic("unsolved")
  expect solution.hardest == :compare_daisies
  expect solution.steps.map(step => step.daisies) == [[6, 37], [8], [6]]
  expect solution.repeat[10..15] == pattern("kpkpk")
}

test "two daisies are compared across a turn, where their shared stitches are reversed" {
  // One of stitches 0 and 1 is a purl. Beside the other daisy they show as their opposites, so they
  // still make one purl there, and stitch 2 has to make the other.
  front = Tally {
    terms: [Term { slot: 0, stitch: :purl }, Term { slot: 1, stitch: :purl }],
    total: 1,
  }

  back = Tally { terms: List.filled_by(3, slot => Term { slot, stitch: :knit }), total: 2 }
  expect forced_together(front, back) == [Term { slot: 2, stitch: :knit }]
}

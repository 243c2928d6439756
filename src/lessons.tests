// Each picture is read back, and worked again by the rules that the scarves are made by.
import ./knitting { Cable, Layout }
import ./puzzle { Mark }
import ./reader { grid_in, labels_in, layout_in, marks_in }
import ./stitch { Stitch }

// Returns what's written along one line of a picture, from the left.
fn written_at(picture: Str, low: Int, high: Int) -> List<Text> {
  labels_in(picture).filter(it => low < it.y < high).sorted_by(it => it.x).map(it => it.words)
}

fn stitches_in(marks: [Mark]) -> List<Stitch> {
  marks.map(mark => if mark is :whole(stitch) { stitch } else { panic("it isn't a stitch") })
}

test "the turned row shows what its stitches would, after a hollow arrow on the left" {
  picture = turned_row(:moss).picture.xml()
  stitches = stitches_in(marks_in(picture))
  expect Layout { width: 5, rows: 2 }.knit(stitches[..5])[5..] == stitches[5..]
  expect written_at(picture, 0, 40) == ["1", "2", "3", "4", "5"]
  expect written_at(picture, 140, 200) == ["1", "2", "3", "4", "5"]
  expect written_at(picture, 40, 140) + written_at(picture, 200, 300)
    == ["on the scarf", "as knitted"]
  expect picture.contains("M-26 90l-32 -19v38z\" fill=\"#fff\"")
}

test "the cable is shown crossed and swapped back, with each stitch numbered as it was knitted" {
  group_size = each(2, 3)
  width = 2 * group_size
  picture = cable(group_size, :moss).picture.xml()
  expect layout_in(picture).cables == [Cable { first_cell: width, group_size }]

  stitches = stitches_in(marks_in(picture))
  straight = Layout { width, rows: 1 }
  crossed = Layout { ..straight, cables: [Cable { first_cell: 0, group_size }] }
  expect crossed.knit(stitches[..width].reversed()) == stitches[width..]
  expect stitches[..width] != stitches[width..]
    and stitches[..width] != stitches[width..].reversed()
  for (layout, top) in [(crossed, 40), (straight, 200)] {
    expect written_at(picture, top - 40, top)
      == List.filled_by(width, cell => "{layout.yarn_position(cell) + 1}")
  }
}

fn patches_in(lesson: Lesson) -> List<Text> {
  lesson.picture.xml().split_text("<g class=\"patch\"").list()[1..].map(patch => "{patch}")
}

test "the daisy leaves one way to fill its gaps, which is the one that's shown" {
  lesson = daisy(:moss)
  [before, after] = patches_in(lesson).map(patch => marks_in(patch)) else panic("there are two")
  seen = before.count(mark => mark == :whole(:purl))
  expect before.count(mark => mark is :eaten) == 2 and before[4] == :daisy(seen + 2)
  expect after == before.map(mark => if mark is :eaten { Mark.whole(:purl) } else { mark })
  expect lesson.caption.contains("counts {seen + 2} purls and has {seen}, so both gaps show purls")
}

// How many purls a daisy lacks, the names of its gaps, and whether they show as their opposites.
data Clue { lacks: Int, gaps: List<Text>, is_turned: Bool }

fn clues_in(lesson: Lesson) -> List<Clue> {
  patches_in(lesson).map(patch => {
    marks = marks_in(patch)
    :daisy(purls) = marks[4] else panic("the daisy is in the middle")
    expect marks.count(mark => mark is :eaten) == 3 and marks[6..].all(mark => mark is :eaten)
    Clue {
      lacks: purls - marks.count(mark => mark == :whole(:purl)),
      gaps: written_at(patch, 0, 100),
      is_turned: patch.contains("v38z\" fill=\"#fff\""),
    }
  })
}

// Tries every way of knitting w, x, y and z, and returns the stitches that they all show as.
fn settled_by(clues: [Clue]) -> List<Text> {
  var shown = Set<Text>()
  for w in [false, true] {
    for (x, y, z) in List.filled_by(8, bits => (bits % 2 == 1, bits / 2 % 2 == 1, bits >= 4)) {
      knitted = Map<Text, Bool>.of_pairs([("w", w), ("x", x), ("y", y), ("z", z)])
      if clues.any(clue => clue.gaps.count(gap => knitted[gap] != clue.is_turned) != clue.lacks) {
        continue
      }

      for clue in clues {
        for gap in clue.gaps {
          shown.add("{gap} {if knitted[gap] != clue.is_turned { "purl" } else { "knit" }}")
        }
      }
    }
  }

  shown.keys().filter(one => shown.count(other => other[0] == one[0]) == 1).sorted()
}

test "neither daisy of a pair is enough alone, and together they give what the caption says" {
  [by_difference, by_sum] = pairs(:moss) else panic("there are two pairs")
  for clue in clues_in(by_difference) + clues_in(by_sum) { expect settled_by([clue]).is_empty() }

  expect clues_in(by_difference).map(clue => (clue.lacks, clue.is_turned))
    == [(1, false), (2, false)]
  expect settled_by(clues_in(by_difference)) == ["w knit", "z purl"]
  expect marks_in(patches_in(by_difference)[0])[4] == :daisy(3)
  expect by_difference.caption.contains(
    "counts 3 and has 2, so it lacks 1 purl. The right one lacks 2."
  )
  expect by_difference.caption.ends_with("so z shows a purl and w a knit.")

  expect clues_in(by_sum).map(clue => (clue.lacks, clue.is_turned)) == [(2, false), (2, true)]
  expect settled_by(clues_in(by_sum)) == ["w purl", "z purl"]
  expect by_sum.caption.contains("Each daisy lacks 2 purls")
  expect by_sum.caption.ends_with("so w and z both show purls.")
}

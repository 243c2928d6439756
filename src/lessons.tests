// Each picture is read back, and worked again by the rules that the scarves are made by.
import ./knitting { Cable, Layout }
import ./puzzle { Mark }
import ./reader { grid_in, labels_in, layout_in, marks_in }
import ./stitch { Stitch }

// Returns what's written along one line of a picture, from the left.
fn written_at(picture: Str, low: Int, high: Int) -> List<Text> {
  labels_in(picture).filter(it => low < it.y < high).sorted_by(it => it.x).map(it => it.words)
}

fn stitches_in(marks: [Mark]) -> List<Stitch> {
  marks.map(mark => if mark is :whole(stitch) { stitch } else { panic("it isn't a stitch") })
}

test "the turned row shows what its stitches would, after a hollow arrow on the left" {
  picture = turned_row(:moss).picture.xml()
  stitches = stitches_in(marks_in(picture))
  expect Layout { width: 5, rows: 2 }.knit(stitches[..5])[5..] == stitches[5..]
  expect written_at(picture, 0, 40) == ["1", "2", "3", "4", "5"]
  expect written_at(picture, 140, 200) == ["1", "2", "3", "4", "5"]
  expect written_at(picture, 40, 140) + written_at(picture, 200, 300)
    == ["on the scarf", "as knitted"]
  expect picture.contains("M-26 90l-32 -19v38z\" fill=\"#fff\"")
}

test "the cable is shown crossed and swapped back, with each stitch numbered as it was knitted" {
  group_size = each(2, 3)
  width = 2 * group_size
  picture = cable(group_size, :moss).picture.xml()
  expect layout_in(picture).cables == [Cable { first_cell: width, group_size }]

  stitches = stitches_in(marks_in(picture))
  straight = Layout { width, rows: 1 }
  crossed = Layout { ..straight, cables: [Cable { first_cell: 0, group_size }] }
  expect crossed.knit(stitches[..width].reversed()) == stitches[width..]
  expect stitches[..width] != stitches[width..]
    and stitches[..width] != stitches[width..].reversed()
  for (layout, top) in [(crossed, 40), (straight, 200)] {
    expect written_at(picture, top - 40, top)
      == List.filled_by(width, cell => "{layout.yarn_position(cell) + 1}")
  }
}

fn patches_in(lesson: Lesson) -> List<Text> {
  lesson.picture.xml().split_text("<g class=\"patch\"").list()[1..].map(patch => "{patch}")
}

test "the daisy leaves one way to fill its gaps, which is the one that's shown" {
  lesson = daisy(:moss)
  [before, after] = patches_in(lesson).map(patch => marks_in(patch)) else panic("there are two")
  seen = before.count(mark => mark == :whole(:purl))
  expect before.count(mark => mark is :eaten) == 2 and before[4] == :daisy(seen + 2)
  expect after == before.map(mark => if mark is :eaten { Mark.whole(:purl) } else { mark })
  expect lesson.caption.contains("counts {seen + 2} purls and has {seen}, so both gaps show purls")
}

// A scarf's pattern in words, a row at a time, as a knitter works it.
import ./knitting { Layout }
import ./stitch { Stitch }

// Returns a row such as "k2 p1 [k1 p1 / p2] k3", where the brackets hold a cable's two groups.
pub fn written_row(layout: Layout, repeat: [Stitch], row: Size) -> Text {
  require repeat.size > 0

  start = row * layout.width
  worked = List.filled_by(layout.width, at => repeat[(start + at) % repeat.size])
  var parts = List<Text>(), done = 0
  for (first, group_size) in crossings(layout, row) {
    middle = first + group_size
    parts.push(runs(worked[done..first]))
    done = middle + group_size
    parts.push("[{runs(worked[first..middle])} / {runs(worked[middle..done])}]")
  }

  parts.push(runs(worked[done..]))
  parts.filter(part => not part.is_empty()).join(" ")
}

// For each cable in the row, in order, returns how far along it starts and the size of its groups.
fn crossings(layout: Layout, row: Size) -> List<(Int, Int)> {
  var found = List<(Int, Int)>()
  for cable in layout.cables {
    if layout.row_of(cable.first_cell) != row { continue }
    positions = List.filled_by(cable.size(), at => layout.yarn_position(cable.first_cell + at))
    first = positions.min() else panic("a cable has stitches")
    found.push((first - row * layout.width, cable.group_size))
  }

  found.sorted()
}

fn runs(stitches: [Stitch]) -> Text {
  stitches.chunks_by(stitch => stitch).map(run => "{abbreviation(run[0])}{run.size}").join(" ")
}

table abbreviation(stitch: Stitch) -> Str {
  :knit => "k"
  :purl => "p"
}

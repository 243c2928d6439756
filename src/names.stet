// What the answer sheet and the hints call places and stitches.
import ./knitting { Layout }
import ./sampler { stitches_per_letter }
import ./tally { Term }

pub fn place_name(layout: Layout, cell: Size) -> Text {
  "row {layout.row_of(cell) + 1}, column {layout.column_of(cell) + 1}"
}

// The second stitch of the fourth letter is 4.2.
pub fn slot_name(slot: Size) -> Text {
  "{slot / stitches_per_letter + 1}.{slot % stitches_per_letter + 1}"
}

// Returns what a step gives, such as "1.5 is a knit, 4.2 is a purl".
pub fn findings(found: [Term]) -> Text {
  // A stitch that lies beside both daisies can be found twice.
  Set.of(found)
    .keys()
    .sorted_by(term => term.slot)
    .map(term => "{slot_name(term.slot)} is a {term.stitch}")
    .join(", ")
}

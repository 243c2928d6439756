// What a daisy says about the repeat, and the arithmetic that a solver does with it.
import ./knitting { Layout }
import ./stitch { Stitch, opposite }

// The statement that the repeat has this stitch at this slot.
pub data Term { slot: Size, stitch: Stitch }

pub spec fn is_true(term: Term, repeat: [Stitch]) -> Bool {
  // A slot past the end counts as a knit, so that a term is always true or else its negation is.
  (repeat.get(term.slot) else :knit) == term.stitch
}

fn Term.negated(self) -> Term { Term { slot: @slot, stitch: opposite(@stitch) } }

// The statement that exactly `total` of the terms are true.
pub data Tally { terms: List<Term>, total: Int }

pub spec fn true_count(terms: [Term], repeat: [Stitch]) -> Int {
  terms.count(term => is_true(term, repeat))
}

pub spec fn holds(tally: Tally, repeat: [Stitch]) -> Bool {
  true_count(tally.terms, repeat) == tally.total
}

// Whether the stitches that have been found so far all belong to `repeat`.
pub spec fn is_part_of(known: [Stitch?], repeat: [Stitch]) -> Bool {
  known.size == repeat.size
    and every slot, found in known { found is none or found == repeat[slot] }
}

// Returns what a daisy says about the slots that aren't known yet.
pub fn of_daisy(layout: Layout, cell: Size, purls: Size, known: [Stitch?]) -> Tally {
  require known.size > 0
  claim every repeat: List<Stitch> {
    if is_part_of(known, repeat) {
      holds(result, repeat)
        == (layout.around(cell).count(other => layout.shown(repeat, other) == :purl) == purls)
    }
  }

  var terms = List<Term>(), total: Int = purls
  neighbors = layout.around(cell)
  for at, other in neighbors {
    invariant every repeat: List<Stitch> {
      if is_part_of(known, repeat) {
        true_count(terms, repeat) + purls - total
          == neighbors[..at].count(each_cell => layout.shown(repeat, each_cell) == :purl)
      }
    }

    term = Term { slot: layout.slot_of(other, known.size), stitch: layout.facing(other, :purl) }
    match known[term.slot] {
      none => terms.push(term)
      some(stitch) => if stitch == term.stitch { total -= 1 }
    }
  }

  Tally { terms, total }
}

// Returns the terms that have to be true because the tally is all or nothing.
pub fn Tally.forced(self) -> List<Term> {
  claim every repeat: List<Stitch> {
    if holds(self, repeat) {
      every term in result { is_true(term, repeat) }
    }
  }

  if @total == @terms.size { return @terms }
  if @total == 0 { return @terms.map(term => term.negated()) }
  []
}

// Says the same thing the other way around, as if a daisy counted knits.
pub fn Tally.inverted(self) -> Tally {
  claim every repeat: List<Stitch> { holds(result, repeat) == holds(self, repeat) }

  var terms = List<Term>()
  for at, term in @terms {
    invariant every repeat: List<Stitch> {
      true_count(terms, repeat) == at - true_count(@terms[..at], repeat)
    }

    terms.push(term.negated())
  }

  Tally { terms, total: @terms.size - @total }
}

// Adds two tallies. A term and its negation drop out, since exactly one of them is true.
pub fn Tally.plus(self, other: Tally) -> Tally {
  claim every repeat: List<Stitch> {
    if holds(self, repeat) and holds(other, repeat) { holds(result, repeat) }
  }

  var terms = copy @terms, total = @total + other.total
  for at, term in other.terms {
    invariant every repeat: List<Stitch> {
      true_count(terms, repeat) + @total + other.total - total
        == true_count(@terms, repeat) + true_count(other.terms[..at], repeat)
    }

    if terms.find(term.negated()) is some(found) {
      _ = terms.remove(found)
      total -= 1
    } else {
      terms.push(term)
    }
  }

  Tally { terms, total }
}

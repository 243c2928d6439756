import ./stitch { Stitch }

// Reads stitches as tests write them, such as "kkpkp".
pub fn pattern(letters: Str) -> List<Stitch> {
  require letters.bytes.all(letter => letter is 'k' | 'p')

  letters.bytes.map(letter => if letter == 'k' { Stitch.knit } else { Stitch.purl })
}

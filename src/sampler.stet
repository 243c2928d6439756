// The stitch alphabet, and the messages that can be knitted in it.
import unicode
import ./stitch { Stitch }

pub const stitches_per_letter = 5

// A letter's pattern is its position here in binary, with a purl for 1, so that a solver can look
// one up in either direction. Every pattern is in use. If one weren't, the sampler would allow
// deductions that the grades don't account for.
pub const alphabet = " ABCDEFGHIJKLMNOPQRSTUVWXYZ.,'!?"

// This is what fits on a page, in stitches that are large enough for a pencil.
pub const max_characters = 45

// A very short message is padded with spaces. Otherwise its repeat could fit exactly into two rows,
// and every daisy would have the same stitches above it as below.
pub const min_letters = 5

const space = 0

// A position in the alphabet.
pub type Letter = Int where 0 <= it < 32

// One repeat of a message: its characters, and then a space to part it from the next repeat.
pub type Message = List<Letter>
  where min_letters <= it.size <= max_characters + 1 and it[0] != space and it[it.size - 1] == space

pub type MessageError = blank | too_long(Int) | not_in_sampler(Char)

pub fn pattern_of(letter: Letter) -> [Stitch; 5] {
  [digit(letter, 16), digit(letter, 8), digit(letter, 4), digit(letter, 2), digit(letter, 1)]
}

fn digit(letter: Letter, weight: Int) -> Stitch {
  require weight > 0

  if letter / weight % 2 == 1 { :purl } else { :knit }
}

pub proof fn no_two_letters_share_a_pattern(a: Letter, b: Letter) {
  claim if pattern_of(a) == pattern_of(b) { a == b }
}

// Reads a message as someone typed it, in either case and with any spacing.
pub fn read_message(typed: Str) -> Message {
  var letters = List<Letter>()
  for word in unicode.words(typed) {
    for character in word.chars { letters.push(letter_for(character)) }
    letters.push(space)
  }

  if letters.is_empty() { fail MessageError.blank }
  if letters.size - 1 > max_characters { fail MessageError.too_long(letters.size - 1) }
  letters.grow_to(min_letters, space)
  letters
}

fn letter_for(character: Char) -> Letter {
  // Phones and word processors curl their apostrophes.
  plain = if character is '‘' | '’' { '\'' } else { character.upper_ascii() }
  alphabet.bytes.find_where(byte => Char(byte) == plain)
    else fail MessageError.not_in_sampler(character)
}

pub fn text_of(letters: [Letter]) -> Text {
  letters.map(letter => "{Char(alphabet[letter])}").join("")
}

pub fn stitches_of(letters: [Letter]) -> List<Stitch> {
  letters.flat_map(letter => copy pattern_of(letter)[..])
}

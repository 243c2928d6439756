// Which characters a reader can see, and what to call those that they can't.
import unicode

// Whether it's an accent or some other sign that belongs to the letter before it.
pub fn is_mark(character: Char) -> Bool {
  unicode.category(character) is :nonspacing_mark | :spacing_mark | :enclosing_mark
}

// Whether it's unseen, or is the blank Braille cell, which does take up room.
pub fn has_no_ink(character: Char) -> Bool {
  unicode.is_default_ignorable(character) or character == '\u{2800}'
}

// Writes a character for a complaint. One that wouldn't show by itself is given by its code, with
// `before` and `after` to set that off from any text around it.
pub fn name_of(character: Char, before: Str = "", after: Str = "") -> Text {
  if needs_code(character) { "{before}{code_of(character)}{after}" } else { "{character}" }
}

fn needs_code(character: Char) -> Bool {
  has_no_ink(character) or is_mark(character) or unicode.category(character) is :control | :format
}

pub fn code_of(character: Char) -> Text { "U+{Int(character).hex(4).upper_ascii()}" }

// Which characters a reader can see, and what to call those that they can't.
import unicode

// Three kinds of character have no ink, and each job treats them in its own way. The columns say:
// - has_ink: it keeps a dedication from being blank, and a complaint needn't give its code.
// - is_counted: it counts toward a dedication's limit.
// - is_read: the search for the message doesn't skip it.
// - is_measured: it adds to a line's width when the size of type is chosen.
pub table Kind  | has_ink: Bool | is_counted: Bool | is_read: Bool | is_measured: Bool {
  ordinary      | true          | true             | true          | true

  // Unicode calls these ignorable, and a browser draws nothing for them. Marks of direction, soft
  // hyphens and zero-width spaces are among them.
  unseen        | false         | false            | false         | false

  // These are ignorable too, so they're neither read nor measured. But a browser draws each as a
  // gap, so they're counted, which is all that keeps them from pushing a line over the border. It
  // doesn't stop a run of U+115F or U+1160, which Unicode joins into one character.
  korean_filler | false         | true             | false         | false

  // This is a sign like any other, which happens to have no dots. It takes room, and ends a word.
  blank_braille | false         | true             | true          | true
}

pub table kind_of(character: Char) -> Kind {
  '\u{115f}' or '\u{1160}' or '\u{3164}' or '\u{ffa0}' => :korean_filler
  '\u{2800}' => :blank_braille
  else       => if unicode.is_default_ignorable(character) { :unseen } else { :ordinary }
}

// Whether it's an accent or some other sign that belongs to the letter before it.
pub fn is_mark(character: Char) -> Bool {
  unicode.category(character) is :nonspacing_mark | :spacing_mark | :enclosing_mark
}

// Writes a character for a complaint. One that wouldn't show by itself is given by its code, with
// `before` and `after` to set that off from any text around it.
pub fn name_of(character: Char, before: Str = "", after: Str = "") -> Text {
  if needs_code(character) { "{before}{code_of(character)}{after}" } else { "{character}" }
}

fn needs_code(character: Char) -> Bool {
  not kind_of(character).has_ink
    or is_mark(character)
    or unicode.category(character) is :control | :format
}

pub fn code_of(character: Char) -> Text { "U+{Int(character).hex(4).upper_ascii()}" }

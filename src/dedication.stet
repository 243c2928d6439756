// A line that says who the sheets are for. It's printed and not knitted, so it needs no sampler.
import system
import unicode
import ./characters { kind_of }

pub const max_characters = 60

pub type DedicationError = blank | too_long(Int) | control(Char) | not_text

// Reads a dedication as someone typed it, and changes nothing but its spacing.
pub fn read_dedication(typed: Str) -> Text {
  line = unicode.words(typed).join(" ")
  if system.has_escapes(line) { fail DedicationError.not_text }
  for character in line.chars {
    if is_control(character) { fail DedicationError.control(character) }

    // XML has no way to write these two.
    if character is '\u{fffe}' | '\u{ffff}' { fail DedicationError.not_text }
  }

  if line.char_list().all(it => it == ' ' or not kind_of(it).has_ink) { fail DedicationError.blank }

  size = size_as_seen(line)
  if size > max_characters { fail DedicationError.too_long(size) }
  line
}

// Counts the characters that a reader sees. An unseen one that's part of another, as a joiner is in
// an emoji, has to stay, or that would fall into several.
fn size_as_seen(line: Str) -> Int {
  spaced = unicode.words(line).filter(word => is_counted(word)).join(" ")
  unicode.grapheme_count(unicode.graphemes(spaced).filter(it => is_counted(it)).join(""))
}

fn is_counted(text: Str) -> Bool { text.char_list().any(it => kind_of(it).is_counted) }

// The two overrides would show letters in another order than they were typed. Joiners and the other
// marks of direction are allowed, since some alphabets need them.
fn is_control(character: Char) -> Bool {
  unicode.category(character) is :control or character is '\u{202d}' | '\u{202e}'
}

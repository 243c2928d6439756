// A line that says who the sheets are for. It's printed and not knitted, so it needs no sampler.
import system
import unicode
import ./characters { has_no_ink, is_mark }
import ./sampler { Message }

pub const max_characters = 60

pub type DedicationError = blank | too_long(Int) | control(Char) | not_text | spells_message

// Reads a dedication as someone typed it, and changes nothing but its spacing.
pub fn read_dedication(typed: Str) -> Text {
  line = unicode.words(typed).join(" ")
  if system.has_escapes(line) { fail DedicationError.not_text }
  for character in line.chars {
    if is_control(character) { fail DedicationError.control(character) }

    // XML has no way to write these two.
    if character is '\u{fffe}' | '\u{ffff}' { fail DedicationError.not_text }
  }

  if line.char_list().all(it => it == ' ' or has_no_ink(it)) { fail DedicationError.blank }

  size = size_as_seen(line)
  if size > max_characters { fail DedicationError.too_long(size) }
  line
}

// Counts the characters that a reader sees. An unseen one that's part of another, as a joiner is in
// an emoji, has to stay, or that would fall into several.
fn size_as_seen(line: Str) -> Int {
  spaced = unicode.words(line).filter(word => not takes_no_room(word)).join(" ")
  unicode.grapheme_count(unicode.graphemes(spaced).filter(it => not takes_no_room(it)).join(""))
}

// The only ignorable letters are Korean fillers, which a browser draws as gaps. If they counted for
// nothing, they could push the line over the border.
fn takes_no_room(text: Str) -> Bool {
  text.char_list().all(it => unicode.is_default_ignorable(it) and not unicode.is_letter(it))
}

// The two overrides would show letters in another order than they were typed. Joiners and the other
// marks of direction are allowed, since some alphabets need them.
fn is_control(character: Char) -> Bool {
  unicode.category(character) is :control or character is '\u{202d}' | '\u{202e}'
}

// The puzzle and the hint sheet carry the dedication, and neither may tell a solver the message.
pub fn refuse_spoiler(line: Str, message: Message) {
  knitted = sampler.text_of(message).trim()
  letters = bare_words(knitted).join("")

  is_spelled = if letters.is_empty() {
    // A message with no letters, such as "?!", is looked for as it stands.
    " {line} ".contains(" {knitted} ")
  } else {
    // Some signs are made of letters, so they're read both ways: "Ⓖⓡⓐⓝ" and "Gran™" spell "Gran".
    spells(bare_words(line), letters) or spells(bare_words(without_signs(line)), letters)
  }

  if is_spelled { fail DedicationError.spells_message }
}

// Whether some of these words in a row have just these letters.
fn spells(words: [Text], letters: Str) -> Bool {
  for start in 0..words.size {
    var rest = letters
    for word in words[start..] {
      rest = rest.strip_prefix(word) else break
      if rest.is_empty() { return true }
    }
  }

  false
}

fn without_signs(text: Str) -> Text {
  unicode.split_where(text, it => unicode.is_punctuation_or_symbol(it)).join(" ")
}

// Returns the runs of letters and digits, with no capitals, accents or unseen characters.
fn bare_words(text: Str) -> List<Text> {
  var bare = ""
  for character in unicode.nfkd(text).chars {
    if is_mark(character) or unicode.is_default_ignorable(character) { continue }
    bare.add(if is_in_word(character) { bare_letter(unicode.lower_char(character)) } else { " " })
  }

  bare.words().map(word => copy word)
}

table is_in_word(character: Char) -> Bool {
  // Unicode calls these apostrophes letters.
  '\u{2b9}'..='\u{2bf}' or '\u{2c8}' or '\u{2ca}' or '\u{2cb}' or '\u{2ee}' => false
  '\u{559}' or '\u{7f4}' or '\u{7f5}' or '\u{a78b}' or '\u{a78c}' => false
  else => unicode.is_letter(character) or unicode.is_digit(character)
}

// Spells the small letters that Unicode doesn't take apart, as a giver would for the sampler.
table bare_letter(letter: Char) -> Text {
  'ø'        => "o"
  'ł'        => "l"
  'đ' or 'ð' => "d"
  'ħ'        => "h"
  'ı'        => "i"
  'æ'        => "ae"
  'œ'        => "oe"
  'þ'        => "th"
  'ß'        => "ss"
  else       => "{letter}"
}

// SVG can't fit text to a space, so these two give the room that a line may need in a wide font, in
// hundredths of the type's size.
pub fn width_of(line: Str) -> Int {
  unicode.nfc(line).char_list().sum(character => {
    if unicode.is_default_ignorable(character) {
      0
    } else if is_mark(character) {
      60  // A font that lacks a mark draws a box for it.
    } else {
      widest(character)
    }
  })
}

// How far the line may hang below its baseline, with the most marks that any letter has piled on
// it. Above the baseline, it may reach 65 further than this.
pub fn depth_of(line: Str) -> Int {
  var most = 0
  for letter in unicode.graphemes(unicode.nfc(line)) {
    most = max(most, letter.char_list().count(it => is_mark(it)))
  }

  45 + 30 * most
}

table widest(character: Char) -> Int {
  'm' or 'w'                                  => 105
  'a'..='z' or '0'..='9' or ' ' or ',' or '.' => 65
  '!'..='~'                                   => 105
  'Ǆ'..='ǌ' or 'Ǳ'..='ǳ' or 'Ѭ'               => 150
  '\u{a1}'..='\u{aff}'                        => 125   // the alphabets from Latin to Gujarati
  '\u{e00}'..='\u{eff}'                       => 125   // Thai and Lao
  '\u{1e00}'..='\u{2027}'                     => 125   // more accents, dashes and quotes
  '\u{3000}'..='\u{9fff}'                     => 125   // Chinese and Japanese
  '\u{ac00}'..='\u{d7a3}'                     => 125   // Korean
  '\u{2e3a}' or '\u{2e3b}'                    => 300   // the longest dashes
  '\u{12000}'..='\u{1254f}'                   => 500   // cuneiform
  '\u{fdfd}'                                  => 1200  // a whole phrase in Arabic
  else                                        => 180
}

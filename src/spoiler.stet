// Looks for the message in a dedication. The puzzle and the hint sheet carry the dedication, and
// neither may tell a solver the message.
import unicode
import ./characters { is_mark, kind_of }
import ./sampler { Message }

pub type SpellsMessage {}

pub fn refuse_spoiler(line: Str, message: Message) {
  knitted = sampler.text_of(message).trim()
  letters = bare_words(knitted).join("")

  is_spelled = if letters.is_empty() {
    // A message with no letters, such as "?!", is looked for as it stands.
    " {line} ".contains(" {knitted} ")
  } else {
    // Some signs are made of letters, so they're read both ways: "Ⓖⓡⓐⓝ" and "Gran™" spell "Gran".
    spells(bare_words(line), letters) or spells(bare_words(without_signs(line)), letters)
  }

  if is_spelled { fail SpellsMessage {} }
}

// Whether some of these words in a row have just these letters.
fn spells(words: [Text], letters: Str) -> Bool {
  for start in 0..words.size {
    var rest = letters
    for word in words[start..] {
      rest = rest.strip_prefix(word) else break
      if rest.is_empty() { return true }
    }
  }

  false
}

fn without_signs(text: Str) -> Text {
  unicode.split_where(text, it => unicode.is_punctuation_or_symbol(it)).join(" ")
}

// Returns the runs of letters and digits, with no capitals, accents or unseen characters.
fn bare_words(text: Str) -> List<Text> {
  var bare = ""
  for character in unicode.nfkd(text).chars {
    if is_mark(character) or not kind_of(character).is_read { continue }
    bare.add(if is_in_word(character) { bare_letter(unicode.lower_char(character)) } else { " " })
  }

  bare.words().map(word => copy word)
}

table is_in_word(character: Char) -> Bool {
  // Unicode calls these apostrophes letters.
  '\u{2b9}'..='\u{2bf}' or '\u{2c8}' or '\u{2ca}' or '\u{2cb}' or '\u{2ee}' => false
  '\u{559}' or '\u{7f4}' or '\u{7f5}' or '\u{a78b}' or '\u{a78c}' => false
  else => unicode.is_letter(character) or unicode.is_digit(character)
}

// Spells the small letters that Unicode doesn't take apart, as a giver would for the sampler.
table bare_letter(letter: Char) -> Text {
  'ø'        => "o"
  'ł'        => "l"
  'đ' or 'ð' => "d"
  'ħ'        => "h"
  'ı'        => "i"
  'æ'        => "ae"
  'œ'        => "oe"
  'þ'        => "th"
  'ß'        => "ss"
  else       => "{letter}"
}

// Chooses the size of a dedication's type. SVG can't fit text to a space, so this estimates the
// room that a line may need in a wide font. Widths and depths are in hundredths of the type's size.
import unicode
import ./characters { is_mark, kind_of }

const usual_size = 44.0

// Returns the usual size, or less if the line needs more room than this across or below its
// baseline. It's rounded down to two places.
pub fn to_fit(line: Str, room_across: Int, room_below: Int) -> F64 {
  to_fit_across = F64(100 * room_across) / F64(width_of(line))
  to_fit_down = F64(100 * room_below) / F64(depth_of(line))
  (100.0 * min(usual_size, min(to_fit_across, to_fit_down))).floor() / 100.0
}

fn width_of(line: Str) -> Int {
  unicode.nfc(line).char_list().sum(character => {
    if not kind_of(character).is_measured {
      0
    } else if is_mark(character) {
      60  // A font that lacks a mark draws a box for it.
    } else {
      widest(character)
    }
  })
}

// How far the line may hang below its baseline, with the most marks that any letter has piled on
// it. Above the baseline, it may reach 65 further than this.
fn depth_of(line: Str) -> Int {
  var most = 0
  for letter in unicode.graphemes(unicode.nfc(line)) {
    most = max(most, letter.char_list().count(it => is_mark(it)))
  }

  45 + 30 * most
}

table widest(character: Char) -> Int {
  'm' or 'w'                                  => 105
  'a'..='z' or '0'..='9' or ' ' or ',' or '.' => 65
  '!'..='~'                                   => 105
  'Ǆ'..='ǌ' or 'Ǳ'..='ǳ' or 'Ѭ'               => 150
  '\u{a1}'..='\u{aff}'                        => 125   // the alphabets from Latin to Gujarati
  '\u{e00}'..='\u{eff}'                       => 125   // Thai and Lao
  '\u{1e00}'..='\u{2027}'                     => 125   // more accents, dashes and quotes
  '\u{3000}'..='\u{9fff}'                     => 125   // Chinese and Japanese
  '\u{ac00}'..='\u{d7a3}'                     => 125   // Korean
  '\u{2e3a}' or '\u{2e3b}'                    => 300   // the longest dashes
  '\u{12000}'..='\u{1254f}'                   => 500   // cuneiform
  '\u{fdfd}'                                  => 1200  // a whole phrase in Arabic
  else                                        => 180
}

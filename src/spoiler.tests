import random
import ./dedication { read_dedication }

fn is_spoiler(line: Str, typed_message: Str) -> Bool {
  message = sampler.read_message(typed_message)
  refuse_spoiler(line, message) catch _ { return true }
  false
}

test is_spoiler {
  "Happy birthday, Zoë", "Happy birthday"         => true
  "Zoë: HAPPY-birthday!", "happy, birthday."      => true
  "For Zoë, on her 80th", "Zoe"                   => true
  "You’re a star", "youre a star"                 => true
  "Ｗrap up wa\u{ad}rm", "Wrap up warm"           => true
  "Happy birthday, Søren", "Happy birthday Soren" => true
  "Well done, J.J.!", "Well done JJ"              => true
  "Well done JJ", "Well done J.J."                => true
  "Good-bye, Ann", "Goodbye Ann"                  => true
  "You´re a star", "You're a star"                => true
  "For Gran's 80th", "Gran"                       => true
  "For Gran\u{2bc}s 80th", "Gran"                 => true
  "For Gran\u{2800}dad", "Gran"                   => true
  "For Ⓖⓡⓐⓝ", "Gran"                              => true
  "For Ann, a friend", "Anna"                     => true
  "Well ?!", "?!"                                 => true
  "For Gran", "Happy birthday, Gran!"             => false
  "Happy 80th birthday", "Happy birthday"         => false
  "For Philip, from his hippo", "Hi"              => false
  "For Grandad", "Gran"                           => false
  "For Gran\u{3164}dad", "Gran"                   => false
  "For Müller", "Mueller"                         => false
  "Well?!", "?!"                                  => false
  "♥", "?!"                                       => false
}

test "no message can be its own dedication" (message: Message) {
  typed = sampler.text_of(message).lower_ascii()
  expect refuse_spoiler(read_dedication("For Ann: {typed}"), message) fails SpellsMessage {}
}

// Something that a giver may type, and how the rule reads it: as capitals, as a # for a digit or a
// letter that can't be knitted, as a space if it ends a word, or as nothing.
const readings: List<(Text, List<Text>)> = [
  ("A", ["a", "A", "å", "Ａ", "a\u{301}"]),
  ("D", ["d", "Đ", "đ", "Ð", "ð"]),
  ("E", ["e", "É", "ệ"]),
  ("H", ["H", "Ħ", "ħ"]),
  ("I", ["i", "ı", "İ"]),
  ("L", ["l", "Ł", "ł"]),
  ("O", ["o", "Ø", "ø", "Ǿ"]),
  ("AE", ["Æ", "æ", "ǣ"]),
  ("OE", ["Œ", "œ"]),
  ("TH", ["Þ", "þ"]),
  ("SS", ["ß", "ẞ", "ss"]),
  ("#", ["8", "٨", "ж", "祖"]),
  (" ", [" ", ", ", "-", ".", "♥", "™", "\u{2800}"]),
  (" ", ["'", "‘", "’", "`", "´", "\u{2bb}", "\u{2bc}", "\u{2ee}", "\u{a78c}"]),
  ("", ["\u{ad}", "\u{200b}", "\u{200d}", "\u{200e}", "\u{feff}", "\u{308}", "\u{345}"]),
]

// The rule, tried on every stretch of a line that has been read as above.
fn has_stretch(as_read: Str, letters: Str) -> Bool {
  line = " {as_read} "
  any start in 0..line.size {
    any end in start + 1..line.size {
      line[start] == ' ' and line[end] == ' ' and line[start..end].replace(" ", "") == letters
    }
  }
}

test "a dedication is refused just when whole words of it have the message's letters" (seed: u32) {
  var rng = random.new(seed), line = "", as_read = ""
  for _ in 0..12 {
    (reading, spellings) = readings[rng.below(readings.size)]
    line.add(spellings[rng.below(spellings.size)])
    as_read.add(reading)
  }

  Log.line("the dedication is {line}")

  // Each run of its letters is tried as the message, with spaces and signs of its own.
  letters = as_read.replace(" ", "").replace("#", "")
  signs = ["", "", " ", "'", ". ", "!"]
  for start in 0..letters.size {
    for end in start + 1..=min(start + 15, letters.size) {
      wanted = letters[start..end]
      typed = wanted.char_list().map(letter => "{signs[rng.below(signs.size)]}{letter}").join("")
      expect is_spoiler(line, typed) == has_stretch(as_read, wanted)
    }
  }
}

test "no sign hides the message, whether it's beside it or inside it" {
  signs = List
    .filled_by(0x20000, code => Char.of(u32(code)) else ' ')
    .filter(it => unicode.is_punctuation_or_symbol(it))
  expect signs.size > 9000
  expect signs.first_where(it => not is_spoiler("For{it}Gr{it}an{it}s", "Gran")) == none
}

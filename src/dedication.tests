import random

test read_dedication {
  "For Zoë, on her 80th"                  => "For Zoë, on her 80th"
  "To Ann & \"Bibi\" <3"                  => "To Ann & \"Bibi\" <3"
  " \tFor\r\n you,\u{a0}\u{2028}Gran’s  " => "For you, Gran’s"
  "Zoe\u{308}"                            => "Zoe\u{308}"
  "Бабушке, 祖母へ"                       => "Бабушке, 祖母へ"
  "می\u{200c}بافم\u{200f}"                => "می\u{200c}بافم\u{200f}"
}

test "a dedication holds 60 characters as a reader counts them, once its spacing is tidied" {
  character = each("W", "ë", "e\u{308}", "e\u{323}\u{302}", "祖", "👩\u{200d}👧", "🇮🇸")
  half = character.repeat(30)
  expect read_dedication("  {half}{half}\n") == half + half
  expect read_dedication("{half} \t {half}") fails :too_long(61)
}

test "a dedication with nothing to see is blank" {
  expect read_dedication(each("", " \t ", "\n\u{3000}", "\u{200b} \u{feff}")) fails :blank
}

const unseen: List<Text> = [
  "\u{ad}",
  "\u{34f}",
  "\u{61c}",
  "\u{180e}",
  "\u{200b}",
  "\u{200c}",
  "\u{200d}",
  "\u{200e}",
  "\u{200f}",
  "\u{202a}",
  "\u{202c}",
  "\u{2060}",
  "\u{2066}",
  "\u{fe0f}",
  "\u{feff}",
  "\u{e0041}",
]

fn some_unseen(edit rng: random.Rng) -> Text {
  List.filled_by(rng.below(3), _ => copy unseen[rng.below(unseen.size)]).join("")
}

test "unseen characters count for nothing wherever they are, and stay in the line" (seed: u32) {
  var rng = random.new(seed)
  for size in [60, 61] {
    var line = "{some_unseen(edit rng)} "
    for at in 0..size {
      between = some_unseen(edit rng)
      ones = ["W", "ë", "e{between}\u{308}", "祖", "👩\u{200d}👧", "🇮🇸", "\u{2800}"]
      is_space = at % 9 == 4
      line.add(some_unseen(edit rng))
      line.add(if is_space { " {between} " } else { ones[at % ones.size] })
    }

    line.add(" {some_unseen(edit rng)}")
    if size == 60 {
      expect read_dedication(line) == line.trim().replace("  ", " ")
    } else {
      expect read_dedication(line) fails :too_long(61)
    }
  }
}

test "a blank that takes up room counts as one" {
  blank = each("\u{2800}", "\u{115f}", "\u{1160}", "\u{3164}", "\u{ffa0}")
  full = "a{blank}".repeat(30)
  expect read_dedication(full) == full
  expect read_dedication("{full}a") fails :too_long(61)
  expect read_dedication(blank) fails :blank
}

test "a line is blank until it has something to see" (seed: u32) {
  var rng = random.new(seed), line = ""
  for _ in 0..rng.below(20) {
    line.add(some_unseen(edit rng))
    line.add(["", " ", "\u{3000}", "\u{2800}"][rng.below(4)])
  }

  expect read_dedication(line) fails :blank
  expect read_dedication("{line}\u{2801}").ends_with("\u{2801}")
}

test "a control character is refused, unless it's a tab or a line break" {
  for code in 0..0xa0 {
    character = Char.of(u32(code)) else panic("these are all characters")
    typed = "a{character}b"
    match code {
      9..=13 | 0x85 => expect read_dedication(typed) == "a b"
      0x20..=0x7e => expect read_dedication(typed) == typed
      else => expect read_dedication(typed) fails :control(_)
    }
  }

  expect read_dedication("For \u{202e}Ann") fails :control('\u{202e}')
}

test "what a sheet couldn't show as it was typed is refused" {
  expect read_dedication(each("Zo\u{fffe}", "Zo\u{ffff}")) fails :not_text
  expect read_dedication(system.decode_file_name(['Z', 'o', 0xeb])) fails :not_text
}

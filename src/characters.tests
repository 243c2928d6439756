test kind_of {
  'a'        => :ordinary
  ' '        => :ordinary
  '\u{301}'  => :ordinary
  '\u{2801}' => :ordinary
  '\u{ad}'   => :unseen
  '\u{200b}' => :unseen
  '\u{3164}' => :korean_filler
  '\u{2800}' => :blank_braille
}

test "the Korean fillers are just the ignorable characters that are letters" {
  for code in 0..0x110000 {
    character = Char.of(u32(code)) else continue
    is_filler = unicode.is_default_ignorable(character) and unicode.is_letter(character)
    expect (kind_of(character) == :korean_filler) == is_filler
  }
}

import ./helpers { pattern }

fn tidied(typed: Str) -> Text { text_of(read_message(typed)) }

test tidied {
  "Be kind."                 => "BE KIND. "
  "  you’re \t so\nloved!  " => "YOU'RE SO LOVED! "
  "tea,\u{a0}dear?"          => "TEA, DEAR? "
  "a"                        => "A    "
}

test "a message that can't be knitted is refused" {
  expect read_message(each("", " \n")) fails :blank
  expect read_message("room 9") fails :not_in_sampler('9')
  expect read_message("café") fails :not_in_sampler('é')
  expect read_message("a".repeat(45)).size == 46
  expect read_message("a".repeat(46)) fails :too_long(46)
}

test "the alphabet has a different character for every pattern" {
  expect alphabet.size == 32 and Set.of(alphabet.bytes).size == 32
}

test "letters count up in binary" {
  expect stitches_of(read_message("abz?")) == pattern("kkkkpkkkpkppkpkpppppkkkkk")
}

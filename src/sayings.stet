// The kind sentences that a seed chooses from. Adding or moving one changes what every seed gives.
import random { Rng }
import ./sampler { Message }
import ./scarf { Grade }

const sayings: Str = embed "sayings.txt"

const max_short_characters = 21

// The gentler grades get short sayings, whose scarves have fewer and larger stitches.
fn sayings_for(grade: Grade) -> List<Str> {
  wants_short = match grade {
    :easy | :medium => true
    :hard | :expert => false
  }

  sayings.lines().filter(saying => (saying.size <= max_short_characters) == wants_short)
}

pub fn choose(grade: Grade, edit rng: Rng) -> Message {
  saying = rng.choice(sayings_for(grade)) else panic("every grade has sayings")
  sampler.read_message(saying) catch _ { panic("every saying can be knitted") }
}

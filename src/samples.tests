// Finished scarves and their sheets, for any test that needs one.
import random
import ./answer_sheet
import ./design { design }
import ./hint_sheet
import ./hints
import ./page { Edition }
import ./puzzle_sheet
import ./sampler { Message, read_message }
import ./scarf { Grade, Scarf }

// The message is the one that was asked for, so that a test needn't take the scarf's word for it.
pub data Sample { message: Message, scarf: Scarf, edition: Edition }

// The scarf isn't the one that the command makes from this seed. pinned.tests has those.
pub fn Sample.new(message: Message, grade: Grade, seed: Size) -> Sample {
  var rng = random.new(seed)
  Sample {
    message,
    scarf: design(message, grade, edit rng),
    edition: Edition { seed, grade, yarn: :moss, border: :vine },
  }
}

pub fn Sample.of_text(typed: Str, grade: Grade, seed: Size = 7) -> Sample {
  Sample(read_message(typed), grade, seed)
}

pub fn Sample.puzzle_sheet(self) -> Text { puzzle_sheet.draw(@scarf.puzzle, @edition) }

pub fn Sample.answer_sheet(self) -> Text { answer_sheet.draw(@scarf, @edition) }

pub fn Sample.hints(self) -> List<Text> { hints.lines_for(@scarf) }

pub fn Sample.hint_sheet(self) -> Text { hint_sheet.draw(@hints(), @scarf.puzzle, @edition) }

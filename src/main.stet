import cli
import io
import random
import system
import ./design
import ./embroidery { Border }
import ./page { Edition }
import ./puzzle_sheet
import ./sampler { MessageError }
import ./scarf { Grade }
import ./thread { Yarn }

// Prints a puzzle as an SVG sheet: a moth-eaten scarf with a message knitted into it.
data Options {
  message: Text,            // the message to knit in
  grade: Grade = :easy,     // how hard the puzzle is
  seed: Size,               // the scarf's number: the same one gives the same scarf
  yarn: Yarn = :cranberry,  // the colors
}

Options is cli.Cli {
  message as "-m --message TEXT", grade as "-g --grade", seed as "-s --seed", yarn as "-y --yarn"
}

fn explain(problem: MessageError) -> Text {
  match problem {
    :blank => "the message is blank"
    :too_long(size) =>
      "the message has {size} characters, and a scarf holds {sampler.max_characters}"
    :not_in_sampler(character) =>
      "the sampler has no {character}, only A to Z, spaces and . , ' ! ?"
  }
}

fn report(exit_code: u8, problem: Str) -> u8 {
  io.report(exit_code, "moths: {system.unquoted_line(problem)}")
}

fn main() -> u8 {
  options = cli.read<Options>("moths") catch e { return cli.report(e) }
  message = sampler.read_message(options.message) catch e { return report(2, explain(e)) }
  var rng = random.new(options.seed)
  scarf = design.design(message, options.grade, edit rng) catch _ {
    return report(1, "no {options.grade} scarf was found for this message, so try another seed")
  }

  border = Border.all[options.seed % Border.all.size]
  edition = Edition { seed: options.seed, grade: options.grade, yarn: options.yarn, border }
  io.write_stdout(puzzle_sheet.draw(scarf.puzzle, edition)) catch e { return report(3, "{e}") }

  0
}

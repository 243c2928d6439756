import cli
import io
import random
import system
import ./answer_sheet
import ./characters { code_of, name_of }
import ./dedication { DedicationError, read_dedication }
import ./design
import ./hint_sheet
import ./hints
import ./page { Edition, edition_for }
import ./puzzle_sheet
import ./sampler { MessageError }
import ./saving { OneFileForBoth, Sheet, save_sheets }
import ./sayings
import ./scarf { Grade, Scarf }
import ./spoiler { SpellsMessage, refuse_spoiler }
import ./thread { Yarn }

// Prints a puzzle as an SVG sheet: a moth-eaten scarf with a message knitted into it.
data Options {
  message: Text?,         // your own message, in place of a saying
  dedication: Text?,      // a line to print near each sheet's title, of up to 60 characters
  grade: Grade = :easy,   // how hard the puzzle is
  seed: Size?,            // the scarf's number, which is random if you leave it out
  yarn: Yarn?,            // the colors, where charcoal is black and white
  out: cli.File?,         // save the puzzle here, and don't print it
  answer: cli.File?,      // save the answer sheet here
  hint_sheet: cli.File?,  // save a sheet of hints here
  hint: Text?,            // print hint N in place of the puzzle, counting from 1
}
  where hint is none or seed is not none, "--hint needs the scarf's number, as --seed",
    hint is none or out is none and answer is none and hint_sheet is none,
    "--hint can't go with an option that saves a sheet"

Options is cli.Cli {
  message as "-m --message TEXT",
  dedication as "-d --dedication TEXT",
  grade as "-g --grade",
  seed as "-s --seed",
  yarn as "-y --yarn",
  out as "-o --out",
  answer as "-a --answer",
  hint_sheet as "--hint-sheet",
  hint as "--hint N"
}

// A random seed is short enough to copy from a printed sheet.
const random_seeds = 1_000_000

type NoSuchHint { typed: Text, count: Size }

fn explain(problem: MessageError) -> Text {
  match problem {
    :blank => "the message is blank"
    :too_long(size) =>
      "the message has {size} characters, and a scarf holds {sampler.max_characters}"
    :not_in_sampler(character) =>
      "the sampler has no {name_of(character)}, only A to Z, spaces and . , ' ! ?"
  }
}

fn explain_dedication(problem: DedicationError) -> Text {
  match problem {
    :blank => "the dedication is blank"
    :too_long(size) =>
      "the dedication has {size} characters, and the limit is {dedication.max_characters}"
    :control(character) => "the dedication has a control character, {code_of(character)}"
    :not_text => "the dedication has bytes that aren't text in UTF-8"
  }
}

fn explain_spoiler(options: Options) -> Text {
  if options.message is none {
    "the dedication spells out this scarf's saying, so try another seed"
  } else {
    "the dedication spells out the scarf's message, and would give it away"
  }
}

// The number is read here, so that even one too large for an Int is told how many hints there are.
fn print_hint(lines: [Text], typed: Str) {
  if typed.to_int() is some(number) and 1 <= number <= lines.size {
    io.write_stdout("{lines[number - 1]}\n")
  } else {
    shown = typed.char_list().map(it => name_of(it, before: "<", after: ">"))
    fail NoSuchHint { typed: shown.join(""), count: lines.size }
  }
}

// Draws the puzzle, and each other sheet that was asked for.
fn draw_sheets(scarf: Scarf, edition: Edition, options: Options) -> List<Sheet> {
  var sheets = List<Sheet>()
  puzzle = puzzle_sheet.draw(scarf.puzzle, edition)
  sheets.push(Sheet { name: "puzzle", path: options.out?.path(), svg: puzzle })
  if options.answer is some(file) {
    sheets.push(Sheet { name: "answer", path: file.path(), svg: answer_sheet.draw(scarf, edition) })
  }

  if options.hint_sheet is some(file) {
    svg = hint_sheet.draw(hints.lines_for(scarf), scarf.puzzle, edition)
    sheets.push(Sheet { name: "hint sheet", path: file.path(), svg })
  }

  sheets
}

fn run(options: Options) uses Random.below, files, Stdout {
  // Nothing but the options can change a scarf, so the same ones give its answer later.
  claim if options.seed is not none { Random.below never called }
  claim Random.below.calls.size <= 1

  // No sheet or hint comes out until the dedication has passed both of its checks.
  claim before save_sheets(_) {
    options.dedication is none or read_dedication returned _ and refuse_spoiler returned _
  }

  claim before print_hint(_, _) {
    options.dedication is none or read_dedication returned _ and refuse_spoiler returned _
  }

  seed = options.seed else Random.below(random_seeds)
  var edition = edition_for(seed, options.grade, options.yarn)

  // Each grade has its own stream, so that one scarf doesn't spoil another with the same number.
  var rng = random.stream(seed, Int(options.grade))
  message = if options.message is some(typed) {
    sampler.read_message(typed)
  } else {
    sayings.choose(options.grade, edit rng)
  }

  if options.dedication is some(typed) {
    line = read_dedication(typed)
    refuse_spoiler(line, message)
    edition.dedication = line
  }

  scarf = design.design(message, options.grade, edit rng)
  if options.hint is some(typed) { return print_hint(hints.lines_for(scarf), typed) }
  save_sheets(draw_sheets(scarf, edition, options))
}

fn report(exit_code: u8, problem: Str) -> u8 {
  io.report(exit_code, "moths: {system.unquoted_line(problem)}")
}

fn main() -> u8 {
  options = cli.read<Options>("moths") catch e { return cli.report(e) }
  run(options) catch e {
    return match e {
      MessageError(problem) => report(2, explain(problem))
      DedicationError(problem) => report(2, explain_dedication(problem))
      SpellsMessage(_) => report(2, explain_spoiler(options))
      OneFileForBoth(both) =>
        report(2, "the {both.first} and the {both.second} need different files")
      NoSuchHint(hint) =>
        report(2, "there's no hint {hint.typed}: this scarf has {hint.count}, numbered from 1")
      design.NoScarfFound(_) =>
        report(1, "no {options.grade} scarf was found for this message, so try another seed")
      io.Error(reason) => report(3, "{reason}")
    }
  }

  0
}

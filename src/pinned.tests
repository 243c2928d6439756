// If one of these tests fails, people can no longer print the answers to scarves that they already
// have. So mend the code, and leave the numbers alone. They don't depend on how a sheet is drawn.
// The sayings are pinned too, in sayings.tests.
import crc
import server/scenarios { CommandResult, read_file, run_command }
import ./main { with_tool }
import ./page { Edition, edition_for }
import ./puzzle { Puzzle }
import ./reader { between, message_on, puzzle_on }
import ./scarf { Grade }

test "a seed gives the scarf that it always has" with scenarios {
  with_tool(() => {
    expect run_command("-g expert -s 7 -o p.svg -a a.svg") == CommandResult {}
    answer = read_file("a.svg") else panic("the answer was saved")
    expect message_on(answer) == "I MADE IT LONG ENOUGH FOR TWO."
    expect between(answer, ">At ", ":") == "row 27, column 9"
  })
}

fn describe(puzzle: Puzzle) -> Text {
  marks = puzzle.marks.map(mark => match mark {
    :whole(:knit) => "k"
    :whole(:purl) => "p"
    :eaten => "."
    :daisy(purls) => "{purls}"
  })

  cables = puzzle.layout.cables.map(cable => "{cable.first_cell}+{cable.group_size}")
  "{puzzle.layout.width} {puzzle.shortest}-{puzzle.longest} {cables.join(",")} {marks.join("")}\n"
}

// Returns a checksum of the puzzles that these command lines print.
fn checksum(commands: [Text]) -> Text {
  puzzles = commands.map(command => describe(puzzle_on(run_command(command).stdout)))
  crc.crc32(0, puzzles.join("")).hex(8)
}

table Pinned | grade: Grade | with_sayings: Str | with_messages: Str {
  easy       | :easy        | "005a46c9"        | "9ac3ff23"
  medium     | :medium      | "391915e9"        | "8691925e"
  hard       | :hard        | "ca854d0d"        | "8f7d2591"
  expert     | :expert      | "c96b3a8a"        | "9960c5ac"
}

test "at every grade, seeds give the stitches, holes and daisies that they always have"
    with scenarios {
  pinned = each(Pinned.all)
  seeds = List.filled_by(8, seed => seed) + [999_999, 72_057_594_037_927_936]
  with_tool(() => {
    expect checksum(seeds.map(seed => "-g {pinned.grade} -s {seed}")) == pinned.with_sayings
  })
}

test "a message of any length gets the scarf that it always has" with scenarios {
  set_time_limit(120s)
  pinned = each(Pinned.all)
  longest = "Quick,brown.fox!jumps?over.a.lazy.dog,so.glad"
  commands = List.filled_by(45, at => "-g {pinned.grade} -s {at} -m {longest[..at + 1]}")
  with_tool(() => {
    expect checksum(commands + ["-g {pinned.grade} -s 1 -m 'ho ho ho'"]) == pinned.with_messages
  })
}

test "seeds give the borders and yarns that they always have" {
  editions = List.filled_by(8, seed => edition_for(seed, :easy, none))
  expect editions.map(edition => "{edition.border} {edition.yarn}") == [
    "herringbone teal",
    "herringbone heather",
    "hearts teal",
    "herringbone heather",
    "vine cinnamon",
    "vine heather",
    "stars cinnamon",
    "herringbone indigo",
  ]
  for edition in editions {
    expect edition_for(edition.seed, :easy, :charcoal) == Edition { ..edition, yarn: :charcoal }
  }
}

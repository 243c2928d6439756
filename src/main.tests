// These tests run the real main on a simulated machine. So do pinned.tests, which keeps each seed's
// scarf from changing, and saving.tests, which has the mistakes in files' names.
import unicode
import server/scenarios { CommandResult, read_file, run_command }
import ./reader { between, chart_on, hints_on, layout_in, marks_in, message_on, puzzle_on }

pub fn with_tool(scene: fn()) { scenarios.run(main, autostart: false, scene) }

pub fn refusal(problem: Str) -> CommandResult {
  CommandResult { exit_code: 2, stderr: "moths: {problem}\n" }
}

// The puzzle and its answer

test "the puzzle is printed or saved, and the answer is only saved when it's asked for"
    with scenarios {
  with_tool(() => {
    printed = run_command("-m hello -s 5")
    expect printed.exit_code == 0 and printed.stdout.starts_with("<svg ")
    expect not printed.stdout.contains("HELLO")
    expect run_command("-m hello -s 5 -o p.svg -a a.svg") == CommandResult {}
    expect read_file("p.svg") == printed.stdout
    expect read_file("a.svg") is some(answer) and answer.contains(">HELLO</text>")
    expect run_command("-m hello -s 5 -a a.svg") == printed
  })
}

test "the number on a sheet brings back the same scarf, in any yarn" with scenarios {
  with_tool(() => {
    first = run_command("-g hard").stdout
    number = between(first, "Scarf no. ", " ")
    expect run_command("-g hard -s {number}").stdout == first
    expect puzzle_on(run_command("-g hard -s {number} -y charcoal").stdout) == puzzle_on(first)
  })
}

test "an answer that's printed later is the answer to that puzzle" with scenarios {
  grade = each(Grade.all)
  options = "-g {grade} {each("", "-m 'see you soon'")}"
  with_tool(() => {
    first = run_command(options).stdout
    number = between(first, "Scarf no. ", " ")
    expect run_command("{options} -s {number} -y moss -a a.svg").exit_code == 0
    answer = read_file("a.svg") else panic("the answer was saved")
    expect [first, answer].all(sheet => sheet.contains(">Scarf no. {number}  ·  {grade.title}  ·"))

    puzzle = puzzle_on(first)
    expect layout_in(chart_on(answer)) == puzzle.layout
    for cell, charted in marks_in(chart_on(answer)) {
      if puzzle.marks[cell] is :whole(_) { expect charted == puzzle.marks[cell] }
    }
  })
}

// Messages that are refused

test "a message that can't be knitted is refused, with the reason" with scenarios {
  with_tool(() => {
    expect run_command("--message=") == refusal("the message is blank")
    expect run_command("-m 4u")
      == refusal("the sampler has no 4, only A to Z, spaces and . , ' ! ?")
    expect run_command("-s 7 -m 'Happy\u{200b} birthday'")
      == refusal("the sampler has no U+200B, only A to Z, spaces and . , ' ! ?")
    expect run_command("-s 7 -m {"o".repeat(46)}")
      == refusal("the message has 46 characters, and a scarf holds 45")
  })
}

// Returns the characters that have one of these Unicode properties.
fn characters_with(properties: [Str]) -> Set<Char> {
  var characters = Set<Char>()
  for property in properties {
    ranges = unicode.property_ranges(property) else panic("{property} is a property")
    for range in ranges.chunks(2) {
      for code in range[0]..=range[1] {
        characters.add(Char.of(u32(code)) else panic("no surrogate has these properties"))
      }
    }
  }

  characters
}

test "a refused character is shown if it can be seen alone, and else is named by its code" {
  var hidden = characters_with(["Default_Ignorable_Code_Point", "Cc", "Cf", "M"])
  hidden.add('\u{2800}')
  for character in hidden.union(characters_with(["Latin", "Greek", "Hangul", "N", "P", "S"])) {
    code = Int(character).hex(4).upper_ascii()
    name = if hidden.has(character) { "U+{code}" } else { "{character}" }
    expect explain(:not_in_sampler(character))
      == "the sampler has no {name}, only A to Z, spaces and . , ' ! ?"
  }
}

test "a complaint about a message or a hint's number shows what's hidden in it" with scenarios {
  (character, code): (Char, Text) = each(
    ('\u{7}', "U+0007"),
    ('\u{ad}', "U+00AD"),
    ('\u{301}', "U+0301"),
    ('\u{200b}', "U+200B"),
    ('\u{200e}', "U+200E"),
    ('\u{2800}', "U+2800"),
    ('\u{e0041}', "U+E0041"),
  )
  with_tool(() => {
    expect run_command("-s 7 -m 'Hi{character}'")
      == refusal("the sampler has no {code}, only A to Z, spaces and . , ' ! ?")
    expect run_command("-s 7 --hint '{character}2'")
      == refusal("there's no hint <{code}>2: this scarf has 3, numbered from 1")
    expect run_command("-s 7 --hint '2{character}'")
      == refusal("there's no hint 2<{code}>: this scarf has 3, numbered from 1")
  })
}

// Hints

test "--hint prints one line in place of the puzzle" with scenarios {
  expert = "--grade expert --seed 7"
  (options, line): (Text, Text) = each(
    (
      "--grade hard --seed 21 --hint 4",
      "4 of 21: Not 32 letters: row 1, column 14 disagrees with row 11, column 6.",
    ),
    (
      "--grade hard --seed 36 --hint 5",
      "5 of 23: The repeat has 43 letters, and starts again at row 11, column 7; row 22, column 11.",
    ),
    ("--seed 7 --hint 2", "2 of 3: Carrying leaves no gaps."),
    (
      "-s 2 -m '  you’re \t so loved! ' --hint 3",
      "3 of 3: Purls in each letter: 3 4 3 4 2 2 0 3 4 0 2 4 3 2 1 4 0.",
    ),
    ("--message Hi --grade medium --seed 3 --hint 9", "9 of 9: Purls in each letter: 1 2 0 0 0."),
    (
      "{expert} --hint 1",
      "1 of 25: Not 30 letters: row 1, column 19 disagrees with row 8, column 12.",
    ),
    (
      "{expert} --hint 5",
      "5 of 25: The repeat has 31 letters, and starts again at row 8, column 16; row 16, column 11; row 24, column 6.",
    ),
    ("{expert} --hint 7", "7 of 25: Look at the daisy at row 27, column 9."),
    ("{expert} --hint 8", "8 of 25: 9.3 is a purl, 17.3 is a purl."),
    (
      "{expert} --yarn charcoal --hint 9",
      "9 of 25: Compare the daisies at row 9, column 12 and row 27, column 2.",
    ),
    ("{expert} --hint 10", "10 of 25: 14.5 is a purl."),
  )
  with_tool(() => {
    expect run_command(options) == CommandResult { stdout: "{line}\n" }
  })
}

test "the hint sheet has the hints that --hint prints, and changes neither other sheet"
    with scenarios {
  options = "-m 'see you soon' -s 5 -g {each(Grade.all)}"
  with_tool(() => {
    printed = run_command("{options} -a alone.svg")
    expect run_command("{options} -a a.svg --hint-sheet h.svg") == printed
    expect read_file("a.svg") == read_file("alone.svg")

    sheet = read_file("h.svg") else panic("the hint sheet was saved")
    expect not sheet.lower_ascii().contains("soon")

    // The yarn, the border and the title come before the scarf's number.
    expect between(sheet, "</title>", "Scarf no.")
      == between(printed.stdout, "</title>", "Scarf no.")

    strips = hints_on(sheet)
    for at, strip in strips {
      line = strip.lines.map(label => label.words).join(" ")
      expect run_command("{options} --hint {at + 1}").stdout == "{line}\n"
    }

    expect run_command("{options} --hint {strips.size + 1}").exit_code == 2
  })
}

test "a hint that isn't there is refused, with how many there are" with scenarios {
  number = each("26", "0", "-1", "-9223372036854775808", "9".repeat(30), "two")
  with_tool(() => {
    expect run_command("--grade expert --seed 7 --hint {number}")
      == refusal("there's no hint {number}: this scarf has 25, numbered from 1")
  })
}

test "--hint needs a seed, and saves no sheet" with scenarios {
  with_tool(() => {
    expect run_command("--grade hard --hint 1")
      == refusal("--hint needs the scarf's number, as --seed (see --help)")
    for option in ["--out", "--answer", "--hint-sheet"] {
      expect run_command("--seed 7 --hint 1 {option} sheet.svg")
        == refusal("--hint can't go with an option that saves a sheet (see --help)")
      expect read_file("sheet.svg") is none
    }
  })
}

// Dedications that are printed

// Returns the puzzle, the answer and the hint sheet that these options save.
fn sheets_for(options: Str) -> List<Text> {
  expect run_command("{options} --out p.svg --answer a.svg --hint-sheet h.svg") == CommandResult {}
  ["p.svg", "a.svg", "h.svg"].map(name => read_file(name) else panic("{name} was saved"))
}

test "each sheet has the dedication as it was typed, in the same place" with scenarios {
  (typed, written): (Text, Text) = each(
    (`To Ann & "Bibi" <3`, "To Ann &amp; &quot;Bibi&quot; &lt;3"),
    (" For Zoë,\n\ton her 80th ", "For Zoë, on her 80th"),
    ("Бабушке Zoe\u{308} &amp; ]]>", "Бабушке Zoe\u{308} &amp;amp; ]]&gt;"),
  )
  with_tool(() => {
    sheets = sheets_for("--grade expert --seed 1848 -d '{typed}'")
    lines = sheets.map(sheet => copy between(sheet, "<text id=\"dedication\"", "</text>"))
    expect lines[0].starts_with(" x=\"1050\"") and lines[0].contains("text-anchor=\"middle\"")
    expect lines[0].cut('>').1 == written
    expect lines.all(line => line == lines[0])
  })
}

test "a dedication adds its line and makes room for it, and changes nothing else" with scenarios {
  options = "-s 5 -g {each(Grade.all)} {each("", "-m 'see you soon'")}"
  with_tool(() => {
    plain = sheets_for(options)
    for at, sheet in sheets_for("{options} -d 'For you, Zoë'") {
      (head, some(rest)) = sheet.cut_text("<text id=\"dedication\"") else panic("it's dedicated")
      below = rest.lines()[2..]
      expect below.last_items(2) == ["</g>", "</svg>"]
      expect "{head}{below[..below.size - 2].join("\n")}\n</svg>\n" == plain[at]
    }
  })
}

test "--hint accepts a dedication, and prints just its line" with scenarios {
  with_tool(() => {
    expect run_command(
      "--message 'Wrap up warm' --grade medium --seed 3 --dedication 'For Zoë, on her 80th' --hint 2"
    )
      == CommandResult {
        stdout: "2 of 13: Carrying leaves gaps at 2.2, 2.3, 3.4, 3.5, 7.5, 10.1.\n",
      }

    longest = "  For Zoë and Renée,\n\tfrom Björn,   at Chloé's café, 6 Jan. 2027! "
    expect run_command("--seed 7 --dedication \"{longest}\" --hint 3") == CommandResult {
      stdout: "3 of 3: Purls in each letter: 1 2 2 3 3 0 3 4 3 2 0 3 3 1 1 3 0 1 4 3 4 0.\n",
    }

    expect run_command("-s 1 -m Gran -d 'For Grandad' --hint 2")
      == CommandResult { stdout: "2 of 3: Carrying leaves no gaps.\n" }

    expect run_command("-s 1 -m '?!' -d 'Well?!' --hint 3")
      == CommandResult { stdout: "3 of 3: Purls in each letter: 5 4 0 0 0.\n" }

    expect run_command("--help").stdout.contains("-d, --dedication TEXT")
  })
}

test "a dedication of 60 can have a mark of direction too, which is printed" with scenarios {
  line = "For Zoe and Renee, from Bjorn, at Chloe's cafe, 6 Jan. 2027!\u{200e}"
  with_tool(() => {
    expect run_command("-s 7 -d \"{line}\" --hint 2")
      == CommandResult { stdout: "2 of 3: Carrying leaves no gaps.\n" }
    expect sheets_for("-s 7 -d \"{line}\"").all(sheet => sheet.contains("2027!\u{200e}</text>"))
  })
}

// Dedications that are refused

// Expects these options to be refused, with nothing printed or saved, whatever is asked for.
fn expect_no_sheet_or_hint(options: Str, problem: Str) {
  outputs = each("", "--hint 1", "--hint 2", "-o p.svg -a a.svg --hint-sheet h.svg")
  with_tool(() => {
    expect run_command("{options} {outputs}") == refusal(problem)
    expect ["p.svg", "a.svg", "h.svg"].all(name => read_file(name) is none)
  })
}

test "a dedication that can't be used is refused, before any sheet or hint" with scenarios {
  (typed, problem): (Text, Text) = each(
    (" \t ", "is blank"),
    ("\u{2800}", "is blank"),
    ("For Ann\u{7}", "has a control character, U+0007"),
    ("For Ann\u{ffff}", "has bytes that aren't text in UTF-8"),
    (
      "For Zoe and Renee, from Bjorn, at Chloe's cafe, 16 Jan. 2027!",
      "has 61 characters, and the limit is 60",
    ),
    ("a\u{3164}".repeat(30) + "a", "has 61 characters, and the limit is 60"),
  )
  expect_no_sheet_or_hint("--seed 7 -d \"{typed}\"", "the dedication {problem}")
}

const spells_message = "the dedication spells out the scarf's message, and would give it away"
const spells_saying = "the dedication spells out this scarf's saying, so try another seed"

test "a dedication can't give away the message" with scenarios {
  scarf = each(
    "-m 'Happy birthday!' -s 7 -d 'Happy birthday, Zoë'",
    "-s 1 -m 'Happy birthday Soren' -d 'Happy birthday, Søren'",
    "-s 1 -m 'Well done JJ' -d 'Well done, J.J.!'",
    `-s 1 -m Gran -d "For Gran's 80th"`,
    "-s 1 -m Gran -d 'For Gr\u{3164}an™'",
  )
  expect_no_sheet_or_hint(scarf, spells_message)
}

test "a dedication can't give away the saying, and the giver is told what to do" with scenarios {
  scarf = each(
    "-g expert -s 7 -d 'Ann, I made it long enough for two'",
    "-s 4 -d 'For Ann. You belong here'",
  )
  expect_no_sheet_or_hint(scarf, spells_saying)
}

test "a spoiler's complaint says to try another seed just when that can help" with scenarios {
  grade = each(Grade.all)
  with_tool(() => {
    said = List.filled_by(6, seed => message_on(sheets_for("-g {grade} -s {seed}")[1]))
    for saying in said {
      for seed, knitted in said {
        options = "-g {grade} -s {seed} -d \"{saying}\" --hint 1"
        expect run_command("{options} -m \"{saying}\"") == refusal(spells_message)
        if knitted == saying {
          expect run_command(options) == refusal(spells_saying)
        } else {
          expect run_command(options).exit_code == 0
        }
      }
    }
  })
}

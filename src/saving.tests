// These run the whole command, with mistakes in the names of its files. The scripts in test/ try
// many more names on a real disk.
import server/scenarios { CommandResult, read_file, run_command, write_file }
import ./main { refusal, with_tool }

test "the answer is never saved over the puzzle" with scenarios {
  with_tool(() => {
    refused = refusal("the puzzle and the answer need different files")
    expect run_command("-m hello -s 5 -o new.svg -a ./new.svg") == refused
    expect read_file("new.svg") is some(saved) and not saved.contains("HELLO")

    write_file("old.svg", "kept")
    expect run_command("-m hello -s 5 -o old.svg -a old.svg") == refused
    expect read_file("old.svg") == "kept"
  })
}

test "the hint sheet is never saved over another sheet" with scenarios {
  with_tool(() => {
    expect run_command("--seed 7 --out p.svg --answer a.svg --hint-sheet ./a.svg")
      == refusal("the answer and the hint sheet need different files")
    expect read_file("a.svg") is some(answer) and answer.contains("the answer</title>")

    expect run_command("--seed 7 --out new.svg --hint-sheet ./new.svg")
      == refusal("the puzzle and the hint sheet need different files")
    expect read_file("new.svg") == read_file("p.svg")
  })
}

test "a sheet that can't be saved is reported" with scenarios {
  with_tool(() => {
    expect run_command("-m hello -s 5 -o p.svg -a nowhere/a.svg") == CommandResult {
      exit_code: 3,
      stderr: "moths: \"nowhere/a.svg\": no such file or folder\n",
    }
  })
}

test "a new hint sheet is saved after the other new files, and reported if it can't be"
    with scenarios {
  with_tool(() => {
    expect run_command("-s 5 -o p.svg -a nowhere/a.svg --hint-sheet h.svg").exit_code == 3
    expect read_file("h.svg") is none
    expect run_command("-s 5 -o q.svg -a a.svg --hint-sheet nowhere/h.svg") == CommandResult {
      exit_code: 3,
      stderr: "moths: \"nowhere/h.svg\": no such file or folder\n",
    }

    expect read_file("q.svg") is not none and read_file("a.svg") is not none
  })
}

test "a mistake in another sheet's name neither replaces the puzzle nor prints it" with scenarios {
  (mistake, complaint): (Text, CommandResult) = each(
    ("-a x.svg --hint-sheet x.svg", refusal("the answer and the hint sheet need different files")),
    (
      "-a missing/a.svg",
      CommandResult { exit_code: 3, stderr: "moths: \"missing/a.svg\": no such file or folder\n" },
    ),
  )
  out = each("-o p.svg", "")
  with_tool(() => {
    write_file("p.svg", "kept")
    expect run_command("-s 7 {out} {mistake}") == complaint
    expect read_file("p.svg") == "kept"
  })
}

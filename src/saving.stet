// Saves or prints a run's sheets, so that a mistake in a name never costs a file.
import io

// A sheet with no path is printed. The name is what a complaint calls it.
pub data Sheet { name: Text, path: Path?, svg: Text }

pub data OneFileForBoth { first: Text, second: Text }

// Nothing is replaced or printed until every name is known to be good.
pub fn save_sheets(sheets: [Sheet]) {
  var waiting = List<read Sheet>()
  for sheet in sheets {
    // Two names for a new file can't be seen to be the same until it exists. So new files are saved
    // at once, and this asks every time.
    refuse_same_file(sheets)
    if sheet.path is some(path) {
      there = io.stat(path) else {
        sheet.write()
        continue
      }

      // A pipe's reader would take a rehearsal for an empty sheet.
      if there.kind is not :pipe { rehearse_save(path) }
    }

    waiting.push(sheet)
  }

  for sheet in waiting { sheet.write() }
}

fn Sheet.write(self) { io.save_or_print(@path, add => add(@svg)) }

// A sheet that's printed goes somewhere too, which may be a file that the shell has opened.
fn Sheet.destination(self) -> Path { @path else "/dev/stdout" }

fn refuse_same_file(sheets: [Sheet]) {
  for at, second in sheets {
    for first in sheets[..at] {
      if io.is_same_file(first.destination(), second.destination()) {
        fail OneFileForBoth { first: first.name, second: second.name }
      }
    }
  }
}

// This isn't an error, and never leaves rehearse_save. The only way to call off a save that has
// begun is to fail.
type CalledOff {}

// Fails as saving there would, if that's for the name or its permissions, and writes nothing.
fn rehearse_save(path: Path) {
  io.save_or_print(path, _ => fail CalledOff {}) catch CalledOff(_) {}
}

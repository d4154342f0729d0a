// The class in example/, for the tests of the screens and of main.
import time { Date }
import ./class { Class }
import ./load { Sheets }
import ./sheet { Sheet }

pub const files = embed "../example/"

fn sheet_called(wanted: Str) -> Sheet {
  (name, contents) = files.first_where(file => file.0 == wanted) else panic("it's in example/")
  Sheet { name, text: contents.utf8_lossy() }
}

// The example has no placements, and these are rows for a placements.csv.
pub fn example_class(placements: [Str] = []) -> Class {
  today = Date.of(2027, 1, 7) else panic("that's a date")
  sheets = Sheets {
    requirements: sheet_called("requirements.csv"),
    kinds: sheet_called("kinds.csv"),
    roster: sheet_called("apprentices.csv"),
    records: sheet_called("records.csv"),
    past: sheet_called("past_records.csv"),
    placements: Sheet {
      name: "placements.csv",
      text: "apprentice,employer,kind,from,to,hours\n{placements.join("\n")}",
    },
  }

  loaded = load.read_all(sheets, today)
  Class.new(loaded.program, loaded.apprentices, loaded.past, today)
}

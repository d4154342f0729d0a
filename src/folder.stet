// Reads a class from the files in a folder.
import io
import time { Date }
import ./class { Class }
import ./hours { Hours }
import ./load { Contents, Sheets }
import ./sheet { Sheet }

pub fn read_class(folder: Path, today: Date, row_limit: Hours?) -> Class {
  // The class is made of all that was loaded under this limit, and nothing else.
  claim if succeeds {
    any load.read_all(_, _, limit) returned loaded {
      limit == row_limit
        and result == Class.new(loaded.program, loaded.apprentices, loaded.past, today)
    }
  }

  Contents { program, apprentices, past } = load.read_all(read_sheets(folder), today, row_limit)
  Class.new(program, apprentices, past, today)
}

fn read_sheets(folder: Path) -> Sheets {
  Sheets {
    requirements: read_sheet(folder, "requirements.csv"),
    kinds: read_sheet(folder, "kinds.csv"),
    roster: read_sheet(folder, "apprentices.csv"),
    records: read_sheet(folder, "records.csv"),
    past: read_optional_sheet(folder, "past_records.csv"),
    placements: read_optional_sheet(folder, "placements.csv"),
  }
}

fn read_optional_sheet(folder: Path, name: Str) -> Sheet? {
  read_sheet(folder, name) catch io.Error { reason: :missing, .. } { none }
}

fn read_sheet(folder: Path, name: Str) -> Sheet { Sheet.decode(name, io.read("{folder}/{name}")) }

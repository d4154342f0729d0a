// Reads a class from the files in a folder.
import io
import time { Date }
import ./class { Class }
import ./load { RecordReader }
import ./sheet { Sheet }

pub fn read_class(folder: Path, today: Date) -> Class {
  program =
    load.read_program(read_sheet(folder, "requirements.csv"), read_sheet(folder, "kinds.csv"))
  var reader = RecordReader.new(program, today)
  apprentices =
    reader.read_class(read_sheet(folder, "apprentices.csv"), read_sheet(folder, "records.csv"))
  past = reader.read_past(
    read_sheet(folder, "past_records.csv")
  ) catch io.Error { reason: :missing, .. } {
    []
  }

  Class.new(program, apprentices, past, today)
}

fn read_sheet(folder: Path, name: Str) -> Sheet {
  Sheet { name, text: io.read_text("{folder}/{name}") }
}
